// Which sentences `print short` tells.
import ./sentence { Sentence }
import ./words/telling { tell }

// Says of each sentence whether it stays.
pub fn kept(sentences: [Sentence]) -> List<Bool> {
  var told = Set<Text>()
  sentences.map(sentence => told.put(tell(sentence)))
}
