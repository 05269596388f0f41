// The Stolen Moon, a pantomime. Every beat is written twice: as it looks, and as it sounds.
// This finds each cue's passage among the scenes in play/.
import ./cues { Cue, Version }
import ./horse { Mark }
import ./play/fair
import ./play/finale
import ./play/green
import ./play/inquiry
import ./play/moonrise
import ./play/siege

pub data Beat { seen: Text, heard: Text }

// There's one call for each beat of the cue's patience. The actor may have only just wriggled back,
// so every call has to say what's wanted. `holding` has a beat for each of the cue's hold.
pub data Passage { calls: List<Beat>, holding: List<Beat> = [], managed: Beat, covered: Beat }

// A cue's two versions are written side by side, and share every sight that doesn't match on
// `version`. The first three calls have to share theirs, and any later beat may.
pub fn passage(cue: Cue, version: Version, spot: Mark?) -> Passage {
  claim result.calls.size == cue.patience and result.holding.size == cue.hold

  match cue {
    :entrance => green.entrance()
    :witness => inquiry.witness(version)
    :offer => inquiry.offer(version)
    :hornpipe => fair.hornpipe(version)
    :key => fair.key(spot else panic("the key is always hung somewhere"))
    :door => siege.door(version)
    :tunnel => siege.tunnel()
    :speech => moonrise.speech(spot else panic("Posy always stands somewhere"))
    :polka => finale.polka()
    :bow => finale.bow()
  }
}

// A cue's first three calls look the same in both versions.
pub proof fn versions_start_alike(cue: Cue, mark: Mark, spot: Mark?, call: Int) {
  require spot == cue.spot(mark) and 0 <= call < 3

  claim passage(cue, :first, spot).calls[call].seen == passage(cue, :second, spot).calls[call].seen
}
