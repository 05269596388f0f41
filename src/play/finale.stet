// Scene Six, which sets the rear dancing and then asks the head to bow.
import /src/script { Beat, Passage }

pub fn polka() -> Passage {
  calls: List<Beat> = [
    Beat {
      seen: """
        Every light in the hall comes on. The villagers take their partners under the moon, and the
          Baron, let out on a promise, takes the Dame. Posy is hopping on one leg.
        """,
      heard: """
        The piano goes off like a dropped tray.
        DAME: The moon's up, the Baron's sorry, and there's tea at the back! Everybody dance! That
          includes livestock!
        """,
    },
    Beat {
      seen: "The company polkas past you. The Dame is leading.",
      heard: "The boards thunder.\nDAME (going by): Dance, Custard!",
    },
    Beat {
      seen: "Posy gallops up, points at your hind legs, and shows you how.",
      heard: "POSY: Dance, Custard! It's easy, there aren't any words!",
    },
    Beat {
      seen: "In row three, two pairs of shoulders are doing the polka.",
      heard: "BARON (going by, out of breath): Do dance. It's too late for dignity.",
    },
    Beat {
      seen: "Mrs. Achebe holds up one finger, and plays on with the other nine.",
      heard: "DAME: Last time round! If you've a dance in you, have it out now!",
    },
  ]

  Passage {
    calls,
    managed: Beat {
      seen: """
        The hall bounces. Posy has caught hold of your bridle and is dancing with whichever part of
          you will join in. The company begins to form a line.
        """,
      heard: "Your hooves land on the beat, and the whole hall claps them along, up to the last bar.",
    },
    covered: Beat {
      seen: "The company joins hands and dances round you, and then begins to form a line.",
      heard: "DAME: He's the maypole! Round the horse, everybody!\nThe thunder goes round you twice.",
    },
  }
}

pub fn bow() -> Passage {
  calls: List<Beat> = [
    Beat {
      seen: "One by one they step forward and bow. Then they all turn, and hold out an arm to you.",
      heard: """
        No more music. Applause, in helpings, and the largest for Posy.
        DAME: And last of all, with all four feet on the floor, take a bow: Custard!
        """,
    },
    Beat {
      seen: "All their arms are still out. The Dame bends a little at the waist, as a hint.",
      heard: "DAME: That's you, dear. Feet still, and bow.",
    },
    Beat {
      seen: "Maud and Len are on their feet. It has taken them most of the curtain call.",
      heard: "LEN (from row three): Go on! Bow!",
    },
    Beat {
      seen: "In row three, Maud has crossed one ankle over the other without knowing it.",
      heard: "POSY: You have to bow, Custard, or we can't have the biscuits.",
    },
    Beat {
      seen: "The clapping hands have slowed down, and look pink.",
      heard: "DAME: A bow, dear. Some of these people have buses.",
    },
    Beat {
      seen: "In the wings, the stage manager has taken hold of the curtain rope.",
      heard: "Curtain rings stir overhead.\nDAME (through a smile): Bow. Now.",
    },
  ]

  Passage {
    calls,
    managed: Beat {
      seen: "Through Custard's teeth you see the whole hall stand up. Then the curtains close on it.",
      heard: "A hundred and twelve seats tip up, and the cheering goes on after the curtain rings stop.",
    },
    covered: Beat {
      seen: "Posy comes and bows for you, with one hand on your nose, and the curtains close.",
      heard: "POSY: He says thank you very much for coming.\nA cheer, and the rattle of curtain rings.",
    },
  }
}
