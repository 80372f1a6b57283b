// The words for the largest events. Like all of the words, each is a clause, with no capital at its
// start and no full stop, so that something can be put in front of it.
import ../places { Keeper, Place, Route }

pub const get_crown = "the miller's daughter got the crown"

pub fn seek_crown(keeper: Keeper) -> Text {
  "{keeper.title} had stolen the crown, so the miller's daughter tracked him to his lair"
}

pub table win_crown(keeper: Keeper) -> Str {
  :giant  => "she stole the crown back from under the giant's nose"
  :dragon => "she slipped the crown out of the dragon's hoard, and was not eaten"
  :wizard => "she proved sharper than the wizard, and left his tower with the crown"
}

pub fn bring_crown_home(route: Route) -> Text {
  "she carried the crown to the city by way of {route.homeward.place.title}, and was made queen"
}

pub fn walk(from: Place, to: Place) -> Text {
  leaving = match from {
    :mill => "she said goodbye to the mill"
    :wood => "she came out on the far side of the Thornwood"
    :river => "she crossed the Grey River with dry feet"
    :marsh => "she picked her way over the Whispering Marsh"
    :pass => "she went up and over the High Pass"
    :moor => "she put Gallows Moor behind her"
    :giants_door => "she scrambled over the giant's doorsill"
    :giants_hall => "she ran from the giant's hall"
    :cave_mouth => "she followed the tunnel down into the dark"
    :dragons_den => "she crawled out of the dragon's den"
    :tower_foot => "she climbed the wizard's stair"
    :wizards_study => "she fled the wizard's tower"
    :city_gate => "she made her way up through the city"
    :throne_room => "she left the throne room"
  }

  "{leaving}, and came to {to.title}"
}

pub table take_crown(keeper: Keeper) -> Str {
  :giant  => "she eased the crown off the sleeping giant's thumb"
  :dragon => "she picked the crown out of the hollow where the dragon had lain"
  :wizard => "she lifted the crown down from the wizard's shelf"
}

pub const be_crowned = "the old king kept his word, and set the crown on her head"
