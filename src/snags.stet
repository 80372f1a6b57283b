// A snag is a setback that can strike in any place.
import ./gestures { Manner }
import ./powers { Power }
import ./troubles { Remedy, Trouble }

// It happens to her, and hinders one manner of doing things.
pub table Snag    | hinders: Manner | remedy: Remedy                    | needs: [Power] {
  stone_in_boot   | :moving         | :tool_of(:creature(:mole))        | []
  broken_lace     | :moving         | :trifle(:string)                  | [:use_fingers]
  torn_hem        | :moving         | :tool_of(:creature(:field_mouse)) | [:see, :use_fingers]
  loose_heel      | :moving         | :tool_of(:creature(:woodpecker))  | []
  blister         | :moving         | :trifle(:dock_leaf)               | []
  hiccups         | :speaking       | :tool_of(:creature(:toad))        | []
  runny_nose      | :speaking       | :trifle(:rag)                     | []
  blush           | :speaking       | :tool_of(:creature(:moth))        | []
  lost_voice      | :speaking       | :tool_of(:creature(:bee))         | [:speak]
  lost_nerve      | :speaking       | :tool_of(:creature(:cricket))     | [:use_fingers]
  splinter        | :handling       | :tool_of(:creature(:beetle))      | [:see, :use_fingers]
  numb_fingers    | :handling       | :tool_of(:creature(:dormouse))    | [:use_fingers]
  flapping_cuff   | :handling       | :trifle(:button)                  | [:use_fingers]
  trailing_shawl  | :handling       | :trifle(:pin)                     | [:use_fingers]
  skinned_knuckle | :handling       | :tool_of(:creature(:snail))       | []
  hair_in_eyes    | :watching       | :tool_of(:creature(:hedgehog))    | [:use_fingers]
  speck_in_eye    | :watching       | :tool_of(:creature(:wren))        | []
  drowsiness      | :watching       | :trifle(:mint)                    | []
  shadow          | :watching       | :tool_of(:creature(:glow_worm))   | [:see]
  cobweb          | :watching       | :tool_of(:creature(:squirrel))    | []
}

pub fn hindering(manner: Manner) -> List<Trouble> {
  // The table has five in a row for each manner.
  claim result.size == 5
  claim every position, trouble in result {
    trouble is :snag(listed) and listed.hinders == manner and Int(listed) % 5 == position
  }

  Snag.all.filter(snag => snag.hinders == manner).map(snag => Trouble.snag(snag))
}
