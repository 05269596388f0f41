// Scene Five, in which Posy loses her lines. Nothing that's heard gives away `spot`, where she is.
import /src/horse { Mark }
import /src/script { Beat, Passage }

// The horse may come and go between these calls, so none of them says that she's alone.
pub fn speech(spot: Mark) -> Passage {
  calls: List<Beat> = [
    Beat {
      seen: """
        All the lights go down but one. Posy walks into it, over by the {spot.name}, and lifts her
          lantern to the hole in the sky. Her mouth moves for a while. Then she looks at the
          audience, and it stops.
        """,
      heard: """
        DAME: The moon's been shut up so long that it's shy. Only the lamplighter's girl can call it.
        PIP: Come out, old Moon. The door's undone.
        PIP: There's... There's no...
        Nothing. You have never heard so many people not cough.
        DAME (not in the Dame's voice): She's dried. Go and stand by her, Custard. Just quietly.
        """,
    },
    Beat {
      seen: "Posy is standing by the {spot.name} with the lantern up. It has begun to tremble.",
      heard: """
        The prompter gives the line, but to the wrong page.
        DAME (low): Never mind the words. She wants somebody to stand by her, quietly.
        """,
    },
    Beat {
      seen: "Posy's eyes go along the rows, and there is a face in every seat.",
      heard: "POSY: There's no...\nDAME (low): Find her, and stand there quietly. Both ends.",
    },
    Beat {
      seen: "The Dame takes half a step toward Posy, thinks better of it, and looks at you.",
      heard: "DAME (low): If I go, it's a rescue. If you stand by her quietly, it's only a horse.",
    },
    Beat {
      seen: "Posy's chin has started to go.",
      heard: "Mrs. Achebe holds one soft chord.\nDAME (low): No tricks. Stand by her, quietly.",
    },
    Beat {
      seen: "In row five a woman has half risen, with a small coat over her arm.",
      heard: "A seat tips up, somewhere.\nDAME (low): Stand quietly with her. It's all she needs.",
    },
    Beat {
      seen: "The lantern has sunk as far as Posy's shoulder.",
      heard: "A wet sniff.\nBARON (below, gently): Could the horse go and stand quietly by her?",
    },
    Beat {
      seen: "In row three, Maud is leaning toward the {spot.name}, steering with her whole body.",
      heard: "The chord again, softer.\nDAME (low): There's time. Stand by her quietly.",
    },
    Beat {
      seen: "Posy wipes her nose on Pip's sleeve. She doesn't run off. She has thought about it.",
      heard: "POSY: Sorry.\nDAME (low): Nothing to be sorry for. Custard, stand with her. Quietly.",
    },
    Beat {
      seen: "Even the boy in the second row is keeping still.",
      heard: """
        A CHILD AT THE FRONT: Is she all right?
        DAME (low): She will be, with a horse to stand quietly by her.
        """,
    },
    Beat {
      seen: "Posy has shut her eyes.",
      heard: "You can hear the lights ticking.\nDAME (low): Stand by her quietly, if you can.",
    },
    Beat {
      seen: "In row three, Len is getting to his feet, one knee at a time.",
      heard: "Somebody's knees crack, twice.\nDAME (low): Now, Custard. Stand quietly by her.",
    },
  ]

  holding: List<Beat> = [
    Beat {
      seen: """
        You are beside her, between her and most of the faces. Without looking round, Posy puts out
          a hand and takes hold of your mane.
        """,
      heard: """
        Somebody is breathing in little steps, just the other side of the cloth. The costume pulls
          tight, as if it's being held on to.
        """,
    },
    Beat {
      seen: "Posy leans her forehead on your neck, and tells it something. The lantern steadies.",
      heard: "POSY (whispering, into your ribs): I knew it in the kitchen.\nA long breath. A longer one.",
    },
  ]

  Passage {
    calls,
    holding,
    managed: Beat {
      seen: """
        Posy turns her back on the audience and says it to you: four lines, by the look of them,
          right into your painted eye. Behind her a tin moon wobbles up into the hole in the sky,
          and fits. Len's mouth has come open. Maud isn't looking at the moon at all.
        """,
      heard: """
        POSY (to you, and it carries to the back):
        Come out, old Moon. The door's undone.
        There's no one here but everyone.
        I know it's dark. I'm frightened too.
        I'll stand here quietly with you.
        A pulley squeaks for a long time, and the whole hall says: oh.
        """,
    },
    covered: Beat {
      seen: """
        Len stands in row three, holding his hat, and says something. Posy opens her eyes. They go
          on together, a line at a time, and a tin moon wobbles up into the hole in the sky.
        """,
      heard: """
        LEN (from row three, as if it were his turn): There's no one here but everyone.
        POSY AND LEN: I know it's dark. I'm frightened too.
        POSY (by herself): I'll stand here quietly with you.
        A pulley squeaks for a long time, and the whole hall says: oh.
        """,
    },
  }
}

// For a horse that has reached her, but hasn't settled.
pub fn fidgeting() -> Beat {
  Beat {
    seen: "Posy knows you're there, but she can't lean on a horse that's moving at either end.",
    heard: "POSY (very near): Please keep still, Custard. All of you.",
  }
}
