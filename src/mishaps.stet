// A mishap is a setback that belongs to one place, and strikes nowhere else.
import ./places { Place }
import ./powers { Power }
import ./troubles { Remedy, Trouble }

// It can hold up anything that she does there, at any moment in the plot.
pub table Mishap   | place: Place   | remedy: Remedy                    | needs: [Power] {
  split_sack       | :mill          | :tool_of(:creature(:weevil))      | [:see, :use_fingers]
  swinging_hoist   | :mill          | :trifle(:string)                  | [:see, :use_fingers]
  mixed_grain      | :mill          | :tool_of(:creature(:beetle))      | [:see, :use_fingers]
  sprung_hoop      | :mill          | :tool_of(:creature(:woodpecker))  | []
  shifting_trees   | :wood          | :tool_of(:creature(:woodlouse))   | [:see]
  wasps            | :wood          | :tool_of(:creature(:bee))         | []
  fairy_ring       | :wood          | :trifle(:pin)                     | [:see, :use_fingers]
  fallen_owlet     | :wood          | :tool_of(:creature(:spider))      | [:see, :use_fingers]
  swan             | :river         | :tool_of(:creature(:water_vole))  | [:see]
  crumbling_bank   | :river         | :tool_of(:creature(:woodpecker))  | [:see]
  stranded_salmon  | :river         | :tool_of(:creature(:ant))         | [:see]
  giddiness        | :river         | :tool_of(:creature(:toad))        | [:see]
  wisp             | :marsh         | :tool_of(:creature(:newt))        | [:see]
  leech            | :marsh         | :tool_of(:creature(:mole))        | []
  marsh_gas        | :marsh         | :trifle(:mint)                    | []
  gossiping_reeds  | :marsh         | :trifle(:string)                  | [:use_fingers]
  black_ice        | :pass          | :tool_of(:creature(:marmot))      | [:see]
  echo             | :pass          | :tool_of(:creature(:dormouse))    | []
  thin_air         | :pass          | :tool_of(:creature(:moth))        | []
  loose_icicles    | :pass          | :tool_of(:creature(:marmot))      | [:see]
  pixie            | :moor          | :tool_of(:creature(:leveret))     | [:see]
  ghost            | :moor          | :trifle(:button)                  | [:see]
  snare            | :moor          | :tool_of(:creature(:snail))       | [:use_fingers]
  midges           | :moor          | :tool_of(:creature(:moth))        | []
  spilt_milk       | :giants_door   | :tool_of(:creature(:shrew))       | [:see]
  wormhole_gale    | :giants_door   | :trifle(:hazelnut)                | []
  bell_wire        | :giants_door   | :tool_of(:creature(:spider))      | [:see, :use_fingers]
  giants_sock      | :giants_door   | :tool_of(:creature(:field_mouse)) | [:see, :use_fingers]
  mousetrap        | :giants_hall   | :tool_of(:creature(:silverfish))  | [:see]
  pepper           | :giants_hall   | :tool_of(:creature(:dormouse))    | []
  runaway_pea      | :giants_hall   | :tool_of(:creature(:silverfish))  | [:see]
  gravy_tracks     | :giants_hall   | :trifle(:rag)                     | [:see]
  steam_jet        | :cave_mouth    | :tool_of(:creature(:lizard))      | [:see]
  old_bones        | :cave_mouth    | :tool_of(:creature(:lizard))      | [:see]
  smoking_soles    | :cave_mouth    | :tool_of(:creature(:toad))        | []
  vulture          | :cave_mouth    | :tool_of(:creature(:cricket))     | [:use_fingers]
  live_coal        | :dragons_den   | :tool_of(:creature(:salamander))  | [:see]
  sliding_coins    | :dragons_den   | :trifle(:button)                  | [:see]
  greed            | :dragons_den   | :tool_of(:creature(:bee))         | [:see]
  music_box        | :dragons_den   | :trifle(:pin)                     | [:see, :use_fingers]
  creeper          | :tower_foot    | :tool_of(:creature(:ladybird))    | [:see, :use_fingers]
  gargoyle         | :tower_foot    | :tool_of(:creature(:bee))         | [:see]
  mandrake         | :tower_foot    | :tool_of(:creature(:mole))        | []
  cows_tail        | :tower_foot    | :tool_of(:creature(:snail))       | []
  inkblot          | :wizards_study | :tool_of(:creature(:bookworm))    | [:see]
  biting_book      | :wizards_study | :trifle(:ribbon)                  | [:see, :use_fingers]
  brass_moon       | :wizards_study | :tool_of(:creature(:glow_worm))   | [:see]
  skull            | :wizards_study | :tool_of(:creature(:squirrel))    | [:see]
  turnips          | :city_gate     | :tool_of(:creature(:sparrow))     | [:see]
  peddler          | :city_gate     | :tool_of(:creature(:hedgehog))    | [:speak]
  likeness         | :city_gate     | :tool_of(:creature(:wren))        | [:see]
  geese            | :city_gate     | :tool_of(:creature(:sparrow))     | [:see]
  rucked_carpet    | :throne_room   | :tool_of(:creature(:lapdog))      | [:see]
  swooning_duchess | :throne_room   | :trifle(:mint)                    | []
  jester           | :throne_room   | :tool_of(:creature(:wren))        | [:see]
  rosette          | :throne_room   | :trifle(:ribbon)                  | [:see, :use_fingers]
}

pub fn at(place: Place) -> List<Trouble> {
  // The table has four in a row for each place where she stops.
  claim result.size is 0 | 4
  claim every position, trouble in result {
    trouble is :mishap(listed) and listed.place == place and Int(listed) % 4 == position
  }

  Mishap.all.filter(mishap => mishap.place == place).map(mishap => Trouble.mishap(mishap))
}
