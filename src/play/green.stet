// Scene One, which teaches the actor to get about.
import /src/script { Beat, Passage }

pub fn entrance() -> Passage {
  calls: List<Beat> = [
    Beat {
      seen: """
        The curtains jerk apart on a village green, under a black sky with a round hole in it. Dame
          Dumpling, by day the postman, beckons you to the trapdoor.
        """,
      heard: """
        A piano finishes the overture, a little ahead of itself.
        DAME DUMPLING: Oh, boys and girls, what a night! Somebody's stolen the moon, and I've just
          put the milk out and poured the cat on my porridge.
        PIP (who is Posy, aged eight): Don't cry, Auntie. Custard can find anything.
        DAME: Then where is that horse? Custard! Trot out here to the trapdoor!
        """,
    },
    Beat {
      seen: "The Dame stands over the trapdoor with her arms flung wide. They stay flung.",
      heard: "DAME: To the trapdoor, dear. The back half trots, and the front half steers right.",
    },
    Beat {
      seen: """
        A village green, under a black sky with a round hole in it. Dame Dumpling, by day the
          postman, is pointing at the trapdoor. Small Posy, who plays Pip, gives you a secret wave.
        """,
      heard: "DAME: Any moment now, at this very trapdoor, a horse.",
    },
    Beat {
      seen: """
        Beyond the footlights you find row three. Maud has her handbag on her knees. Len is staring
          at the scenery like a man at the seaside.
        """,
      heard: "PIP: He's coming to the trapdoor, Auntie. He's just got a lot of legs to think about.",
    },
    Beat {
      seen: "The Dame draws a carrot from her bodice and lays it on the trapdoor.",
      heard: "DAME: Shall we all call him to the trapdoor? One, two, three...\nEVERYONE: CUSTARD!",
    },
    Beat {
      seen: "The Dame mimes trotting. She mimes steering. She looks at her wrist.",
      heard: "DAME: I've known second-class parcels reach a trapdoor quicker than this.",
    },
    Beat {
      seen: "The Dame has begun to eat the carrot.",
      heard: "DAME (with her mouth full): Last call for the trapdoor.",
    },
  ]

  Passage {
    calls,
    managed: Beat {
      seen: """
        You come into the light, and a hundred and twelve faces open at once. The Dame holds up one
          palm: that's far enough. In row three, Len has taken hold of Maud's sleeve.
        """,
      heard: """
        A roar goes up, most of it under four feet tall.
        DAME: There he is! Now whoa. Whoa is a thing that horses do.
        """,
    },
    covered: Beat {
      seen: "The Dame picks up her skirts and Pip, and brings the whole scene over to you.",
      heard: """
        Boots approach, with a small pair of shoes behind them.
        DAME: No, you're quite right, dear. It's a much nicer bit of the village over here.
        """,
    },
  }
}
