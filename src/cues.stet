// What the play asks of the horse, in order. The words are in play/, a file for each scene.
import ./horse { Horse, Mark }

pub const script_count = 16

pub type ScriptNumber = Int where 1 <= it <= script_count

// A cue that's the same in every script has only a first version.
pub type Version = first | second

pub table Scene | number: Str | title: Str {
  green         | "One"       | "The Village Green, Without a Moon"
  inquiry       | "Two"       | "The Only Witness"
  fair          | "Three"     | "The Candlemas Fair"
  siege         | "Four"      | "The Baron's Tower"
  moonrise      | "Five"      | "Calling the Moon"
  finale        | "Six"       | "The Green Again, With Moon"
}

// `patience` is how many beats the horse can get wrong before the cast covers for it.
// `hold` is how many it has to get right, before the one that finishes the job.
// `worth` is what its second version adds to a script's number, if it has one.
pub table Cue | scene: Scene | patience: Int | hold: Int = 0 | worth: Int = 0 {
  entrance    | :green       | 7
  witness     | :inquiry     | 6             | _             | 1
  offer       | :inquiry     | 5             | _             | 2
  hornpipe    | :fair        | 6             | _             | 4
  key         | :fair        | 10
  door        | :siege       | 11            | _             | 8
  tunnel      | :siege       | 9
  speech      | :moonrise    | 12            | 2
  polka       | :finale      | 5
  bow         | :finale      | 6
}

pub fn Cue.next(self) -> Cue? { Cue.all.get(Int(self) + 1) }

pub fn Cue.has_two_versions(self) -> Bool { @worth > 0 }

pub fn Cue.version_in(self, script_number: ScriptNumber) -> Version {
  if ((script_number - 1) & @worth) == 0 { :first } else { :second }
}

// A script's number is 1 plus the worth of each second version in it.
claim every number: ScriptNumber {
  number == 1 + Cue.all.sum(cue => if cue.version_in(number) == :second { cue.worth } else { 0 })
}

pub fn Cue.opens_scene(self) -> Bool { Cue.all.first_where(cue => cue.scene == @scene) == self }

// Where the horse will have to go, if it's at `mark` when the cue is first given.
pub fn Cue.spot(self, mark: Mark) -> Mark? {
  match self {
    :entrance | :tunnel => :trapdoor
    :door => :tower
    :key => if mark is :gate | :pump { :haystack } else { :pump }
    :speech => if mark is :gate | :pump { :tower } else { :gate }
    :witness | :offer | :hornpipe | :polka | :bow => none
  }
}

pub fn Cue.is_met(self, version: Version, horse: Horse, spot: Mark?) -> Bool {
  (spot is none or spot == horse.mark) and @likes(version, horse)
}

// Whether both ends are doing what the cue asks for, wherever they're doing it.
fn Cue.likes(self, version: Version, horse: Horse) -> Bool {
  match self {
    :entrance => true
    :witness if version == :second => horse.head == :shake
    :witness => horse.head == :nod
    :offer if version == :second => horse.head == :nod
    :offer => horse.head == :shake
    :hornpipe if version == :second => horse.head == :neigh and horse.rear == :swish
    :hornpipe => horse.head == :neigh and horse.rear == :dance
    :key => horse.head == :bite
    :door if version == :second => horse.head == :bite
    :door => horse.rear == :kick
    :tunnel => horse.rear == :sit
    :speech => horse.head is :still | :nuzzle | :bow and horse.rear is :still | :sit
    :polka => horse.rear == :dance
    :bow => horse.head == :bow
  }
}
