// The words for the whole tale and its three acts.
import ../places { Keeper, Route }

pub const get_crown = "the miller's daughter got the crown"

pub fn seek_crown(keeper: Keeper) -> Text {
  "{keeper.title} had stolen the crown, so the miller's daughter tracked him to his lair"
}

pub table win_crown(keeper: Keeper) -> Str {
  :giant  => "she stole the crown back from under the giant's nose"
  :dragon => "she slipped the crown out of the dragon's hoard, and was not eaten"
  :wizard => "she proved sharper than the wizard, and left his tower with the crown"
}

pub fn bring_crown_home(route: Route) -> Text {
  "she carried the crown to the city by way of {route.homeward.place.title}, and was made queen"
}
