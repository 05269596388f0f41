// Scene Four: two jobs for the rear, each in a place that the head has to steer it to. The
// padlock is a job for the head instead.
import /src/cues { Version }
import /src/script { Beat, Passage }

// Custard has to kick the door in, or in the second version, bite off its padlock.
pub fn door(version: Version) -> Passage {
  calls: List<Beat> = [
    Beat {
      seen: """
        Blue light. The tower stands nine feet high, in hardboard, with silver leaking round its
          door. The Dame tries the key, tugs, and is left holding half of it.
        """,
      heard: match version {
        :first => """
          Somebody does an owl. There is a rattle, and a snap.
          DAME: Well, that was a whole scene wasted. Custard! Come to the tower, turn your better side
            to this door, and give it a kick.
          """
        :second => """
          Somebody does an owl. There is a rattle, and a snap.
          DAME: Well, that was a whole scene wasted. Custard! Come to the tower, show this padlock
            your teeth, and give it a bite.
          """
      },
    },
    Beat {
      seen: "The Dame pats the tower door, low down, where forty years have worn off the paint.",
      heard: match version {
        :first => "DAME: To the tower, dear, as far right as you can go. Then kick."
        :second => "DAME: To the tower, dear, as far right as you can go. Then bite the padlock."
      },
    },
    Beat {
      seen: "The Dame takes a run at the tower door herself, and comes away holding her shoulder.",
      heard: match version {
        :first => "A padded thud.\nDAME: No. This tower wants a kick from a professional."
        :second =>
          "A padded thud.\nDAME: Ow. The padlock on this tower wants a bite from a professional."
      },
    },
    Beat {
      seen: "A green face rises at the tower's top window, wearing a nightcap.",
      heard: match version {
        :first => "BARON: Who's down there? I warn you, this tower is proof against all but a kick!"
        :second =>
          "BARON: Who's down there? I warn you, my tower's padlock is proof against all but a bite!"
      },
    },
    Beat {
      seen: "The Baron empties a bucket from the window. The front row ducks. It's confetti.",
      heard: match version {
        :first => "A shriek from the front row.\nDAME: He's armed! Get to the tower and kick!"
        :second =>
          "A shriek from the front row.\nDAME: He's armed! Get to the tower and bite that padlock!"
      },
    },
    Beat {
      seen: "Posy is looking up at the hole in the sky. Her lips are moving.",
      heard: match version {
        :first => """
          POSY (to herself, not as Pip): Come out, old Moon. Come out, old Moon.
          DAME: Not yet, pet. First the horse has to kick the tower door.
          """
        :second => """
          POSY (to herself, not as Pip): Come out, old Moon. Come out, old Moon.
          DAME: Not yet, pet. First the horse has to bite the padlock off the tower.
          """
      },
    },
    Beat {
      seen: match version {
        :first => "The Dame chalks a large hoof on the tower door, and an arrow."
        :second =>
          "The Dame chalks a large set of teeth on the tower door, and an arrow to the padlock."
      },
      heard: match version {
        :first => "Chalk squeaks.\nDAME: Tower. Kick. Here. I can't make it much plainer."
        :second => "Chalk squeaks.\nDAME: Tower. Padlock. Bite. I can't make it much plainer."
      },
    },
    Beat {
      seen: match version {
        :first => "The tower door drifts open by itself. The Dame leans on it until it shuts."
        :second => "The padlock drops off the tower door by itself. The Dame hangs it up again."
      },
      heard: match version {
        :first => "A creak, hastily stopped.\nDAME: Still locked! Only a kick will open this tower!"
        :second =>
          "A clink, hastily stopped.\nDAME: Locked as ever! Only a bite will open this tower!"
      },
    },
    Beat {
      seen: "The Baron has his elbows on the sill, and is unwrapping a toffee.",
      heard: match version {
        :first => "BARON: While we wait for this tower to get its kick, a word about the roof fund."
        :second => "BARON: Until this tower's padlock gets its bite, a word about the roof fund."
      },
    },
    Beat {
      seen: "A collection plate has started along row one.",
      heard: match version {
        :first => "BARON: ...and the guttering.\nDAME: Kick the tower, Custard, for all our sakes."
        :second => "BARON: ...and the guttering.\nDAME: Bite the tower's padlock, Custard, for all our sakes."
      },
    },
    Beat {
      seen: "The Dame is looking thoughtfully at the tower's doormat.",
      heard: match version {
        :first => "DAME: One kick at the tower, or I shall be forced to have an idea."
        :second => "DAME: One bite at the tower's padlock, or I shall be forced to have an idea."
      },
    },
  ]

  Passage {
    calls,
    managed: Beat {
      seen: match version {
        :first => """
          The whole horse jolts, and silver light pours past you across the stage. The Baron drops out
            of sight, pointing downward and gloating.
          """
        :second => """
          The padlock parts between your teeth, and silver light pours past you across the stage. The
            Baron drops out of sight, pointing downward and gloating.
          """
      },
      heard: match version {
        :first => """
          Your heel finds hardboard, and the door goes in with a bang that Mrs. Achebe doubles.
          BARON: Curses! But you'll never catch me. I have a secret tunnel!
          """
        :second => """
          A wooden clack, and the padlock hits the boards with a bang that Mrs. Achebe doubles.
          BARON: Curses! But you'll never catch me. I have a secret tunnel!
          """
      },
    },
    covered: Beat {
      seen: match version {
        :first => """
          The Dame lifts the doormat and finds a spare key. Silver light pours across the stage, and
            the Baron drops out of sight, pointing downward and gloating.
          """
        :second => """
          The Dame lifts the doormat, finds a spare key and undoes the padlock. Silver light pours
            across the stage, and the Baron drops out of sight, pointing downward and gloating.
          """
      },
      heard: match version {
        :first => """
          DAME: Oh, look, a spare one under the mat.
          BARON: Curses! But you'll never catch me. I have a secret tunnel!
          """
        :second => """
          DAME: Oh, look, a spare one under the mat. And it fits the padlock, fancy.
          BARON: Curses! But you'll never catch me. I have a secret tunnel!
          """
      },
    },
  }
}

pub fn tunnel() -> Passage {
  calls: List<Beat> = [
    Beat {
      seen: "The Dame hunts for the Baron under her skirts. Behind her, the trapdoor twitches.",
      heard: """
        Under the floor, a vicar is crawling.
        PIP: Auntie, the tunnel comes up in the middle of the green!
        DAME: Then we want something heavy. Don't look at me. Custard, go and sit on the trapdoor!
        """,
    },
    Beat {
      seen: "The trapdoor lifts an inch. Green fingers feel along the edge.",
      heard: "BARON (below): Nearly out! So long as nobody should sit on the trapdoor!",
    },
    Beat {
      seen: "Every child in the hall is pointing at the trapdoor. The Dame looks the other way.",
      heard: "EVERYONE: HE'S BEHIND YOU!\nDAME: Then sit on the trapdoor, Custard!",
    },
    Beat {
      seen: "The Dame lowers herself onto an invisible chair, and looks at you meaningly.",
      heard: "DAME: Trapdoor, and sit. Dogs can do it.",
    },
    Beat {
      seen: "A top hat rises through the trapdoor. The Dame pushes it down again.",
      heard: "BARON (below): Oh no he won't sit on the trapdoor!\nEVERYONE: OH YES HE WILL!",
    },
    Beat {
      seen: "Posy has wound the string of her lantern round one finger until the end is white.",
      heard: """
        POSY (very low): Is it my bit next?
        DAME: Next, pet. Just as soon as he can sit on the trapdoor.
        """,
    },
    Beat {
      seen: "The Baron is out of the trapdoor to the waist, and escaping as slowly as he can.",
      heard: "BARON: My cloak is caught! There is still just time to sit on this trapdoor!",
    },
    Beat {
      seen: "The Baron climbs out, sees where you've got to, and climbs back in.",
      heard: "BARON: I have forgotten my umbrella. Pray do not sit on the trapdoor while I fetch it.",
    },
    Beat {
      seen: "The Dame is backing toward the trapdoor, with the face of a martyr.",
      heard: "DAME: Somebody is going to sit on that trapdoor, and I do hope it's a horse.",
    },
  ]

  Passage {
    calls,
    managed: Beat {
      seen: """
        Your view tips up toward the lights. Something is thumping underneath the horse, and a white
          handkerchief comes up through the crack and waves.
        """,
      heard: """
        The trapdoor shuts beneath you with a boom.
        BARON (below): I repent! I repent! The candles are two for a pound!
        """,
    },
    covered: Beat {
      seen: "The Dame sits on the trapdoor. A white handkerchief comes up through the crack at once.",
      heard: """
        A boom, and a long creak.
        BARON (below): I repent! Take that enormous horse away!
        DAME: I shall pretend I didn't hear that.
        """,
    },
  }
}
