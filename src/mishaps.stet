// The setbacks that belong to one place, and strike nowhere else.
import ./places { Place }
import ./powers { Power }
import ./troubles { Remedy, Trouble }

// A mishap can hold up anything that she does there, at any moment in the plot.
pub table Mishap  | place: Place | remedy: Remedy                   | needs: [Power] {
  split_sack      | :mill        | :tool_of(:creature(:weevil))     | [:see, :use_fingers]
  swinging_hoist  | :mill        | :trifle(:string)                 | [:see, :use_fingers]
  mixed_grain     | :mill        | :tool_of(:creature(:beetle))     | [:see, :use_fingers]
  sprung_hoop     | :mill        | :tool_of(:creature(:woodpecker)) | []
  shifting_trees  | :wood        | :tool_of(:creature(:woodlouse))  | [:see]
  wasps           | :wood        | :tool_of(:creature(:bee))        | []
  fairy_ring      | :wood        | :trifle(:pin)                    | [:see, :use_fingers]
  fallen_owlet    | :wood        | :tool_of(:creature(:spider))     | [:see, :use_fingers]
  swan            | :river       | :tool_of(:creature(:water_vole)) | [:see]
  crumbling_bank  | :river       | :tool_of(:creature(:woodpecker)) | [:see]
  stranded_salmon | :river       | :tool_of(:creature(:ant))        | [:see]
  giddiness       | :river       | :tool_of(:creature(:toad))       | [:see]
  wisp            | :marsh       | :tool_of(:creature(:newt))       | [:see]
  leech           | :marsh       | :tool_of(:creature(:mole))       | []
  marsh_gas       | :marsh       | :trifle(:mint)                   | []
  gossiping_reeds | :marsh       | :trifle(:string)                 | [:use_fingers]
  black_ice       | :pass        | :tool_of(:creature(:marmot))     | [:see]
  echo            | :pass        | :tool_of(:creature(:dormouse))   | []
  thin_air        | :pass        | :tool_of(:creature(:moth))       | []
  loose_icicles   | :pass        | :tool_of(:creature(:marmot))     | [:see]
  pixie           | :moor        | :tool_of(:creature(:leveret))    | [:see]
  ghost           | :moor        | :trifle(:button)                 | [:see]
  snare           | :moor        | :tool_of(:creature(:snail))      | [:use_fingers]
  midges          | :moor        | :tool_of(:creature(:moth))       | []
}

pub fn at(place: Place) -> List<Trouble> {
  Mishap.all.filter(mishap => mishap.place == place).map(mishap => Trouble.mishap(mishap))
}
