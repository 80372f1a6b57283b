// The small things that she does on either side of something else. They change nothing.
import ./powers { Power }
import ./world { World }

// What kind of thing she's doing, which decides what suits the moment.
pub type Manner = moving | speaking | handling | watching

// Each gesture leads up to a manner of doing things, or if it has none, follows anything.
pub table Gesture | leads_to: Manner? | needs: [Power] {
  gather_skirts   | :moving           | []
  mind_feet       | :moving           | [:see]
  square_up       | :moving           | []
  stamp_boots     | :moving           | []
  clear_throat    | :speaking         | [:speak, :use_fingers]
  choose_words    | :speaking         | [:speak]
  mind_manners    | :speaking         | []
  smooth_collar   | :speaking         | [:see]
  flex_fingers    | :handling         | [:use_fingers]
  wipe_palms      | :handling         | [:see, :use_fingers]
  plant_feet      | :handling         | []
  recall_father   | :handling         | []
  hold_still      | :watching         | [:use_fingers]
  listen          | :watching         | []
  look_about      | :watching         | [:see]
  count_to_three  | :watching         | [:speak]
  breathe_out     | none              | []
  nod             | none              | []
  tuck_hair       | none              | [:use_fingers]
  store_up        | none              | []
  hum             | none              | [:speak]
  recall_saying   | none              | []
  wish_for_luck   | none              | [:use_fingers]
}

// The gestures that she can make on the way to a manner, or with none, after anything.
pub fn possible(leads_to: Manner?, world: World) -> List<Gesture> {
  // Whatever state she's in, she has one left.
  claim result.size > 0
  claim every gesture in result { world.allows(gesture.needs) }

  Gesture.all.filter(gesture => gesture.leads_to == leads_to and world.allows(gesture.needs))
}
