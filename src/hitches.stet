// A hitch is a setback that holds up a loan or its return.
import ./helpers { Helper }
import ./powers { Power }
import ./troubles { Remedy, Trouble }

pub type Handover = lending | returning

// It happens to a tool or its owner, just as the tool is about to change hands.
pub table Hitch   | delays: Handover | remedy: Remedy                  | needs: [Power] {
  tangled         | :lending         | :tool_of(:creature(:beetle))    | [:see, :use_fingers]
  dusty           | :lending         | :tool_of(:creature(:squirrel))  | []
  mislaid         | :lending         | :tool_of(:creature(:glow_worm)) | [:see]
  caterpillar     | :lending         | :trifle(:dock_leaf)             | []
  second_thoughts | :lending         | :tool_of(:creature(:bee))       | []
  smeared         | :returning       | :trifle(:rag)                   | [:see]
  burrs           | :returning       | :tool_of(:creature(:hedgehog))  | []
  napping         | :returning       | :tool_of(:creature(:wren))      | []
  stuck_fast      | :returning       | :tool_of(:creature(:ant))       | [:use_fingers]
  moping          | :returning       | :tool_of(:creature(:cricket))   | [:use_fingers]
}

pub fn delaying(handover: Handover, helper: Helper) -> List<Trouble> {
  claim every trouble in result { trouble is :hitch(_, owner) and owner == helper }

  Hitch.all.filter(hitch => hitch.delays == handover).map(hitch => Trouble.hitch(hitch, helper))
}
