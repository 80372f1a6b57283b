// The setbacks that belong to one place, and strike nowhere else.
import ./places { Place }
import ./powers { Power }
import ./troubles { Remedy, Trouble }

// A mishap can hold up anything that she does there, at any moment in the plot.
pub table Mishap | place: Place | remedy: Remedy                   | needs: [Power] {
  split_sack     | :mill        | :tool_of(:creature(:weevil))     | [:see, :use_fingers]
  swinging_hoist | :mill        | :trifle(:string)                 | [:see, :use_fingers]
  mixed_grain    | :mill        | :tool_of(:creature(:beetle))     | [:see, :use_fingers]
  sprung_hoop    | :mill        | :tool_of(:creature(:woodpecker)) | []
}

pub fn at(place: Place) -> List<Trouble> {
  Mishap.all.filter(mishap => mishap.place == place).map(mishap => Trouble.mishap(mishap))
}
