// Scene Two: two questions that only the rear can hear, and only the head can answer.
import /src/cues { Version }
import /src/script { Beat, Passage }

// The Dame asks whether Custard saw the thief, or in the second version, whether he was the thief.
pub fn witness(version: Version) -> Passage {
  calls: List<Beat> = [
    Beat {
      seen: """
        The lights turn green, and on slinks Baron Grudge, by day the vicar, with a tray of candles.
          The Dame takes you by the bridle and asks you something important. It has a lot of teeth
          in it.
        """,
      heard: match version {
        :first => """
          Three low chords. Booing.
          BARON GRUDGE: Candles! Candles! Only nine pounds each, now that there's no moon!
          DAME: How very handy for you. Custard, you were out in the paddock last night. Did you see
            who took it? Nod if you did.
          """
        :second => """
          Three low chords. Booing.
          BARON GRUDGE: Candles! Candles! Only nine pounds each, now that there's no moon!
          DAME: How very handy for you. Custard, you were out in the paddock last night. Was it you
            that took it? Shake your head if you're innocent.
          """
      },
    },
    Beat {
      seen: "The Dame asks it again, larger. It's a question, and she has hopes of the answer.",
      heard: match version {
        :first => "DAME: I said, did you SEE who TOOK the MOON? A nod will do."
        :second => "DAME: I said, was it YOU that TOOK the MOON? A shake will do."
      },
    },
    Beat {
      seen: "The Dame taps her ear, and points firmly at your hindquarters.",
      heard: match version {
        :first => "BARON: The brute saw nothing. If he had, he would nod."
        :second => "BARON: The brute is guilty. An honest horse would shake his head."
      },
    },
    Beat {
      seen: "Behind the Dame, Posy is going over something to herself, counting on her fingers.",
      heard: match version {
        :first => "PIP: Nod, Custard. It's the end with the ears."
        :second => "PIP: Shake your head, Custard. It's the end with the ears."
      },
    },
    Beat {
      seen: match version {
        :first => "All along the front row, small heads are going up and down at you."
        :second => "All along the front row, small heads are going from side to side at you."
      },
      heard: match version {
        :first => "A CHILD AT THE FRONT: Why won't he nod? Is he broken?"
        :second => "A CHILD AT THE FRONT: He only has to shake his head. Did he do it, Mum?"
      },
    },
    Beat {
      seen: "The Baron looks at his watch, and sells a candle to the pianist.",
      heard: match version {
        :first => "DAME: One nod, dear, and we can all get on with the plot."
        :second => "DAME: One shake of the head, dear, and we can all get on with the plot."
      },
    },
  ]

  Passage {
    calls,
    managed: Beat {
      seen: """
        The Dame wheels round and points at the Baron, who has silver glitter all down his cloak. He
          smooths his moustache and starts toward you, with a question of his own.
        """,
      heard: match version {
        :first => """
          DAME: He did! And was it a long thin streak of misery with a tray?
          EVERYONE: YES!
          BARON: What an agreeable animal. I wonder what else he'll agree to.
          """
        :second => """
          DAME: Of course it wasn't! Then was it a long thin streak of misery with a tray?
          EVERYONE: YES!
          BARON: What an honest animal. Something will have to be done about that.
          """
      },
    },
    covered: Beat {
      seen: "The Dame puts her ear to your mouth, reels back, and points at the Baron.",
      heard: match version {
        :first => """
          DAME: What's that? You won't speak without a solicitor? But between ourselves it was the
            Baron? Well, I never!
          """
        :second => """
          DAME: What's that? You were in bed by nine with a hot bran mash? And between ourselves it
            was the Baron? Well, I never!
          """
      },
    },
  }
}

// The Baron offers a job in glue, or in the second version, asks whether Custard would mind one.
pub fn offer(version: Version) -> Passage {
  calls: List<Beat> = [
    Beat {
      seen: "The Baron holds out a sugar lump and asks you something, with a lovely smile.",
      heard: match version {
        :first => """
          BARON: Such a clever horse is wasted here. Come and work for me, Custard. I have an opening
            at my glue factory. It's at the top of a large vat.
          PIP: No, Custard! Shake your head!
          """
        :second => """
          BARON: Such a clever horse is wasted here. I have an opening at my glue factory. It's at the
            top of a large vat. Would you mind it very much?
          PIP: He does mind! Nod, Custard!
          """
      },
    },
    Beat {
      seen: "A second sugar lump. The Baron really does seem very nice.",
      heard: match version {
        :first =>
          "BARON: It's a position you would stick with. You wouldn't shake your head at that?"
        :second => "BARON: It's a position you would stick with. Only a nod can get you out of it."
      },
    },
    Beat {
      seen: "The Baron has got out a tape measure, and is taking an interest in your hooves.",
      heard: match version {
        :first => "DAME: Shake your head, you great pudding, he means to make you into envelopes!"
        :second =>
          "DAME: Of course you mind, he means to make you into envelopes! Nod, you great pudding!"
      },
    },
    Beat {
      seen: match version {
        :first =>
          "A boy in the second row is standing on his chair, scarlet, shouting one short word."
        :second =>
          "A boy in the second row is standing on his chair, scarlet, with both thumbs up at you."
      },
      heard: match version {
        :first => "EVERYONE: NO! NO! SHAKE YOUR HEAD!"
        :second => "EVERYONE: YES! HE MINDS! NOD YOUR HEAD!"
      },
    },
    Beat {
      seen: match version {
        :first =>
          "The Baron unrolls a contract. Behind him, Posy's plaits are flying from side to side."
        :second => "The Baron unrolls a contract. Behind him, Posy's plaits are flying up and down."
      },
      heard: match version {
        :first =>
          "BARON: Unless I have a shake of the head, I shall take it as settled. Going, going..."
        :second =>
          "BARON: Unless I have a nod, I shall take it that you have nothing against it. Going..."
      },
    },
  ]

  Passage {
    calls,
    managed: Beat {
      seen: """
        Your ear catches the Baron across the moustache. He shakes a fist at you, then at the
          audience, and sweeps off, patting a big gold key on his belt.
        """,
      heard: match version {
        :first => """
          A soft slap, as of felt on vicar.
          BARON: Then sit in the dark! The moon is locked in my tower, and I have the only key!
          DAME: He does tell us a lot, doesn't he?
          """
        :second => """
          A soft slap, as of felt on vicar.
          BARON: He minds! Then sit in the dark! The moon is locked in my tower, and I have the only
            key!
          DAME: He does tell us a lot, doesn't he?
          """
      },
    },
    covered: Beat {
      seen: match version {
        :first => """
          The Dame takes you by both ears and shakes your head for you. The Baron sweeps off, patting
            a big gold key on his belt.
          """
        :second => """
          The Dame takes you by both ears and nods your head for you. The Baron sweeps off, patting a
            big gold key on his belt.
          """
      },
      heard: match version {
        :first => """
          DAME: He's speechless with disgust. I'll do it for him. There!
          BARON: Then sit in the dark! The moon is locked in my tower, and I have the only key!
          """
        :second => """
          DAME: He minds so much that he's seized up. I'll do it for him. There!
          BARON: Then sit in the dark! The moon is locked in my tower, and I have the only key!
          """
      },
    },
  }
}
