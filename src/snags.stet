// The small setbacks that can hold up anything that she does, in any place.
import ./gestures { Manner }
import ./troubles { Remedy, Trouble }

pub table Snag    | hinders: Manner | remedy: Remedy {
  stone_in_boot   | :moving         | :tool_of(:creature(:mole))
  broken_lace     | :moving         | :trifle(:string)
  torn_hem        | :moving         | :tool_of(:creature(:field_mouse))
  loose_heel      | :moving         | :tool_of(:creature(:woodpecker))
  blister         | :moving         | :trifle(:dock_leaf)
  hiccups         | :speaking       | :tool_of(:creature(:toad))
  runny_nose      | :speaking       | :trifle(:rag)
  blush           | :speaking       | :tool_of(:creature(:moth))
  lost_voice      | :speaking       | :tool_of(:creature(:bee))
  lost_nerve      | :speaking       | :tool_of(:creature(:cricket))
  splinter        | :handling       | :tool_of(:creature(:beetle))
  numb_fingers    | :handling       | :tool_of(:creature(:dormouse))
  flapping_cuff   | :handling       | :trifle(:button)
  trailing_apron  | :handling       | :trifle(:pin)
  skinned_knuckle | :handling       | :tool_of(:creature(:snail))
  hair_in_eyes    | :watching       | :tool_of(:creature(:hedgehog))
  speck_in_eye    | :watching       | :tool_of(:creature(:wren))
  drowsiness      | :watching       | :trifle(:mint)
  shadow          | :watching       | :tool_of(:creature(:glow_worm))
  cobweb          | :watching       | :tool_of(:creature(:squirrel))
}

pub fn hindering(manner: Manner) -> List<Trouble> {
  Snag.all.filter(snag => snag.hinders == manner).map(snag => Trouble.snag(snag))
}
