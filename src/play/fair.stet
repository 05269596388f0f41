// Scene Three: a turn that needs both ends at once, and an errand that needs both senses.
import /src/cues { Version }
import /src/horse { Mark }
import /src/script { Beat, Passage }

// Custard has to dance the hornpipe, or in the second version, conduct it.
pub fn hornpipe(version: Version) -> Passage {
  calls: List<Beat> = [
    Beat {
      seen: """
        Bunting drops from above, most of it on purpose. The Dame settles the Baron in a deckchair,
          presents you to him with both hands, and stands well back.
        """,
      heard: match version {
        :first => """
          Fairground music, and eleven villagers saying rhubarb.
          DAME (aside): Nothing sends a rich man to sleep like the arts. (Aloud.) Roll up for Custard,
            the only horse in the county who can dance the hornpipe and neigh the tune at the same
            time!
          """
        :second => """
          Fairground music, and eleven villagers saying rhubarb.
          DAME (aside): Nothing sends a rich man to sleep like the arts. (Aloud.) Roll up for Custard,
            the only horse in the county who can conduct the hornpipe with a swish of his tail and
            neigh the tune at the same time!
          """
      },
    },
    Beat {
      seen: "Down in the corner Mrs. Achebe is pounding the piano, and looking at you over it.",
      heard: match version {
        :first => "The piano plays the way in.\nDAME: Dance at the back, neigh at the front. And!"
        :second => "The piano plays the way in.\nDAME: Swish at the back, neigh at the front. And!"
      },
    },
    Beat {
      seen: "The Dame holds up two fingers. She points one at each end of you.",
      heard: match version {
        :first => "BARON: I was promised a dance AND a neigh. I don't pay for halves."
        :second => "BARON: I was promised a swish AND a neigh. I don't pay for halves."
      },
    },
    Beat {
      seen: match version {
        :first => "In row three, Len's feet have started without him. Maud puts a hand on his knee."
        :second =>
          "In row three, Len is tugging at a string that isn't there. Maud puts a hand on his arm."
      },
      heard: match version {
        :first => "PIP: Start the dance and leave it going, Custard. Then go and neigh."
        :second => "PIP: Start the swish and leave it going, Custard. Then go and neigh."
      },
    },
    Beat {
      seen: "Mrs. Achebe turns back a page without looking at it.",
      heard: match version {
        :first =>
          "The piano plays the way in again, with an edge.\nDAME: A dance! A neigh! Together!"
        :second =>
          "The piano plays the way in again, with an edge.\nDAME: A swish! A neigh! Together!"
      },
    },
    Beat {
      seen: "The villagers have been smiling for so long that one of them has had to sit down.",
      heard: match version {
        :first =>
          "DAME: One dance, one neigh, or I shall have to do it myself, and nobody wants that."
        :second => "DAME: One swish, one neigh, or I shall have to do it myself, and I've no tail."
      },
    },
  ]

  Passage {
    calls,
    managed: Beat {
      seen: match version {
        :first => """
          The whole hall jigs up and down, or you do. Every hand in it is clapping in time. The
            Baron's eyelids droop, and the Dame puts a finger to her lips.
          """
        :second => """
          The whole hall sways, with its eyes on something behind you. Every hand in it is clapping in
            time. The Baron's eyelids droop, and the Dame puts a finger to her lips.
          """
      },
      heard: match version {
        :first => """
          Your hooves and your neigh arrive at the chorus together, and the house stamps along.
          BARON: Culture. How very (yawn) improving.
          DAME: He's going! Hush, now, everybody.
          """
        :second => """
          Your tail brings the piano in for the chorus, dead on your neigh, and the house hums along.
          BARON: Culture. How very (yawn) improving.
          DAME: He's going! Hush, now, everybody.
          """
      },
    },
    covered: Beat {
      seen: match version {
        :first => """
          The Dame hitches up her skirts and does the hornpipe herself, in Post Office socks. The
            Baron shuts his eyes, and she puts a finger to her lips.
          """
        :second => """
          The Dame turns her back on Mrs. Achebe, and conducts her with the bustle. The Baron shuts
            his eyes, and the Dame puts a finger to her lips.
          """
      },
      heard: match version {
        :first => """
          Something heavy dances a hornpipe, neighing in a light baritone.
          BARON: I find I would rather be unconscious.
          """
        :second => """
          Something upholstered beats time on the piano lid, neighing in a thin baritone.
          BARON: I find I would rather be unconscious.
          """
      },
    },
  }
}

// Nothing that's heard gives away `spot`, which is where the key hangs.
pub fn key(spot: Mark) -> Passage {
  calls: List<Beat> = [
    Beat {
      seen: """
        The Baron gets up, unhooks the gold key, hangs it on a nail by the {spot.name} for safety,
          and goes back to his deckchair to sleep.
        """,
      heard: """
        A clink, somewhere. Then snoring.
        DAME (whispering): He's hung up his key! Did you see where, Custard? Go over there and bite
          it off the nail. And not a neigh out of you.
        """,
    },
    Beat {
      seen: "The key turns on its nail by the {spot.name}, flashing. It's about mouth high.",
      heard: "DAME (whispering): Over THERE, where I'm pointing. Go and bite it.",
    },
    Beat {
      seen: "The Dame points at the key, and snaps her teeth. They nearly come out.",
      heard: "PIP (whispering): You have to look where the key is, Custard, and then go and bite it.",
    },
    Beat {
      seen: "The Baron's moustache lifts and settles with each breath.",
      heard: "BARON (asleep): Nine pounds each.\nDAME (whispering): Bite the key, dear.",
    },
    Beat {
      seen: "Forty children are pointing at the {spot.name}, some with both arms.",
      heard: "EVERYONE (in a whisper like a gale): IT'S OVER THERE! BITE IT!",
    },
    Beat {
      seen: "Posy peeps round the curtain at how many people there are, and stops peeping.",
      heard: "DAME (whispering): I'd bite that key myself, but these are hired.",
    },
    Beat {
      seen: "The Baron opens one eye to see how you're getting on, and shuts it again.",
      heard: "BARON (asleep): I do hope nobody is about to bite my key. Quite soon.",
    },
    Beat {
      seen: "The villagers are tiptoeing on the spot, to keep the tension up.",
      heard: "The piano has run out of tiptoe music.\nDAME (whispering): Key. Teeth. Bite.",
    },
    Beat {
      seen: "The Baron's head has rolled to one side. It's possible that the vicar is really asleep.",
      heard: "The snoring changes key, and becomes sincere.\nPIP: Quick, Custard, bite it!",
    },
    Beat {
      seen: "An arm in a black jumper is creeping out of the wings toward the {spot.name}.",
      heard: "DAME: If that key doesn't get a bite soon, I expect there'll be a miracle.",
    },
  ]

  Passage {
    calls,
    managed: Beat {
      seen: """
        The teeth close on the key, and it comes off the nail as sweet as an apple. Posy takes it
          from you and holds it over her head. Maud gives one short professional nod.
        """,
      // No player can hear this. The key is hung away from the horse, and a biting head can't
      // steer, so the bite that gets it is always given from the head. tour.tests checks that.
      heard: "A wooden clack, a clink, and a hall full of held breath.\nPIP: He's got it! To the tower!",
    },
    covered: Beat {
      seen: "The stage manager's arm unhooks the key and lobs it to Posy, who catches it in her hat.",
      heard: "A clink, a whoosh, a plop.\nDAME: Why, it's the Key Fairy! In her jumper! To the tower!",
    },
  }
}
