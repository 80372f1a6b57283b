// All that's said about one trouble.
import ./wording { Wording }

pub data Script {
  arises: Wording,
  solved: Text,       // the whole errand, from getting the remedy to being done with it
  remedied: Wording,  // just the use of the remedy
}
