// What the play asks of the horse, in order. The words are in script.stet.
import ./horse { Horse }

pub table Scene | number: Str | title: Str {
  green         | "One"       | "The Village Green, Without a Moon"
  inquiry       | "Two"       | "The Only Witness"
}

// `patience` is how many beats the horse can get wrong before the cast covers for it.
pub table Cue | scene: Scene | patience: Int {
  entrance    | :green       | 7
  witness     | :inquiry     | 5
  offer       | :inquiry     | 5
}

pub fn Cue.next(self) -> Cue? { Cue.all.get(Int(self) + 1) }

pub fn Cue.opens_scene(self) -> Bool { Cue.all.first_where(cue => cue.scene == @scene) == self }

pub fn Cue.is_met(self, horse: Horse) -> Bool {
  match self {
    :entrance => horse.mark == :trapdoor
    :witness => horse.head == :nod
    :offer => horse.head == :shake
  }
}
