// The answer to "how?": the three smaller events that an event is made of.
import ./events { Event, Milestone }
import ./world { World }

pub type Parts = (Event, Event, Event)

// Each part can happen in its turn, and together they leave the world just as the whole does.
pub spec fn fits(parts: Parts, whole: Event, world: World) -> Bool {
  second_world = parts.0.after(world)
  third_world = parts.1.after(second_world)

  parts.0.can_happen(world)
    and parts.1.can_happen(second_world)
    and parts.2.can_happen(third_world)
    and parts.2.after(third_world) == whole.after(world)
}

pub fn unfold(event: Event, world: World) -> Parts {
  claim if event.can_happen(world) { fits(result, event, world) }

  keeper = world.keeper
  match event {
    :get_crown(route) => (:seek_crown(route), :win_crown(route), :bring_crown_home(route))
    :seek_crown(route) => (
      chapter(:walk(:mill, route.first.place)),
      chapter(:walk(route.first.place, route.second.place)),
      chapter(:walk(route.second.place, keeper.threshold)),
    )
    :win_crown(route) => (
      chapter(:walk(keeper.threshold, keeper.lair)),
      chapter(:take_crown),
      chapter(:walk(keeper.lair, route.homeward.place)),
    )
    :bring_crown_home(route) => (
      chapter(:walk(route.homeward.place, :city_gate)),
      chapter(:walk(:city_gate, :throne_room)),
      chapter(:be_crowned),
    )
    :step(_) => (:step(:pause), event, :step(:pause))
  }
}

fn chapter(milestone: Milestone) -> Event { :step(:reach(milestone)) }
