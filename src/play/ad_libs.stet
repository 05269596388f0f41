// How the cast works each mishap into the play. Most can happen in any scene, so they involve only
// the Dame, who never leaves the stage.
import /src/cues { Version }
import /src/mishaps { Mishap }
import /src/script { Beat }

// `version` is that of the cue in which it happened.
pub fn accident(mishap: Mishap, version: Version) -> Beat {
  match mishap {
    :gate => Beat {
      seen: "The gate leaves its hinges, thinks for a moment, and lies down in the wings.",
      heard: "A crunch, a pause, and a long flat clap, as of a gate.",
    }
    :pump => Beat {
      seen: "The pump handle sails over your ears. Blue tinsel pours from the spout, and keeps coming.",
      heard: "Your heel rings on the pump. Something begins to rustle out of it, and doesn't stop.",
    }
    :haystack => Beat {
      seen: "Straw goes up on both sides of you. The haystack turns out to have been a card table.",
      heard: "The haystack folds up beneath you, with a noise exactly like a card table.",
    }
    :tower => Beat {
      seen: "The tower tips back, tips forward, and settles for somewhere to one side.",
      heard: "Nine feet of hardboard groan, and a stage weight drags an inch.",
    }
    :bustle => Beat {
      seen: "The Dame goes past you, quite fast, with a hoofprint on her bustle.",
      heard: "Your heel sinks into something upholstered. It says: oof.",
    }
    :wig => Beat {
      seen: "Your view fills with orange curls. When it clears, the Dame is bald, and you are not.",
      heard: "A wooden clack, a rip of hairpins, and one huge gasp.",
    }
    :curtsy => Beat {
      seen: "You hold a grave and noble bow. On the backcloth, the rest of your shadow is dancing.",
      heard: "The front of the horse drops away while you dance on. The house howls.",
    }
    :concertina => Beat {
      seen: "You bow, and the hind legs trot into the back of you. The horse is now a yard long.",
      heard: "You trot straight into your own bowing front half. The horse wheezes like an accordion.",
    }
    :stretch => Beat {
      seen: "You set off, and the rest of you remains seated. Your shadow is eleven feet long.",
      heard: "You sit, the front legs set off without you, and every seam in the horse creaks.",
    }
    :denial => Beat {
      seen: "The Dame's face falls. The Baron, astonished, begins to leave early.",
      heard: "BARON: He says no! Am I... am I innocent?",
    }
    :confession => Beat {
      seen: "The Dame clutches her pearls. A villager sets off toward you with two pairs of handcuffs.",
      heard: "BARON: He confesses! And I was so sure that it was me!",
    }
    :glue => Beat {
      seen: "The Baron shakes your hoof warmly. The whole front row has clutched its head.",
      heard: match version {
        :first => "BARON: He nods! He accepts! This has never happened before!"
        :second => "BARON: He says no! He doesn't mind! This has never happened before!"
      },
    }
    :waking => Beat {
      seen: "The Baron sits bolt upright. The Dame rocks his deckchair until he goes under again.",
      heard: "The snoring stops.\nBARON: Was that a horse?",
    }
  }
}

pub table excuse(mishap: Mishap, version: Version) -> Str {
  :gate       | _       => "DAME: And I now declare this village open."
  :pump       | _       => "DAME: He's struck water! Eleven years we've been on at the council!"
  :haystack   | _       => "DAME: There's my needle!"
  :tower      | _       => "DAME: People go all the way to Italy for that."
  :bustle     | _       => "DAME: Thank you, dear. That's been out since Whitsun."
  :wig        | _       => "DAME: It's the worry. I lost it all overnight. Give it here, it suits you too well."
  :curtsy     | _       => "DAME: He's very humble at one end, but it hasn't got through to the other."
  :concertina | _       => "DAME: He folds up for the bus."
  :stretch    | _       => "DAME: He's part dachshund, on his mother's side."
  :denial     | _       => "DAME: That's a fly in his ear. Come back here, we're asking him again."
  :confession | _       => "DAME: He thought I said spoon. Put those away, we're asking him again."
  :glue       | :first  => "DAME: He's nodding off, it's your conversation. Ask him again."
  :glue       | :second => "DAME: That was a shudder, it's your hair oil. Ask him again."
  :waking     | _       => "DAME: Only a nightmare, dear. Night, mare. Oh, please yourselves. Go to sleep."
}

// The Dame makes no jokes while Posy is stuck.
pub const gentle_excuse = "DAME (low): It's only Custard, pet. He gets things wrong too, you see."

pub const encore = "DAME: Once more, by popular demand!"

// The Dame's closing rhyme owns up to each mishap, and the company holds up the evidence.
pub fn epilogue(mishaps: [Mishap]) -> Beat {
  if mishaps.is_empty() {
    return Beat {
      seen: "The Dame steps forward, and shows the audience the scenery, all of it upright.",
      heard: """
        DAME: The moon is up, the scenery's still here.
        We can't commit to both again next year.
        """,
    }
  }

  Beat {
    seen: """
      The Dame steps forward and counts something off on her fingers, while the company presents,
        as if it had all been rehearsed: {mishaps.map(mishap => evidence(mishap)).join("; ")}.
      """,
    heard: """
      DAME: Before we let you go, we ought to mention
      That all of this was fully our intention.
      {mishaps.map(mishap => couplet(mishap)).join("\n")}
      """,
  }
}

table evidence(mishap: Mishap) -> Str {
  :gate       => "the gate, carried like a fallen hero"
  :pump       => "thirty yards of blue tinsel"
  :haystack   => "a card table with straw on it"
  :tower      => "the tower, and themselves leaning to match"
  :bustle     => "one hoofprint"
  :wig        => "a chewed wig, on a cushion"
  :curtsy     => "a new step, solemn above and frantic below"
  :concertina => "two villagers being a very short horse"
  :stretch    => "six villagers being a very long horse"
  :denial     => "an imaginary fly"
  :confession => "two pairs of handcuffs, and a spoon"
  :glue       => "a contract, torn in two"
  :waking     => "a pair of earmuffs for the Baron"
}

table couplet(mishap: Mishap) -> Str {
  :gate       => "Our gate is down, so all may enter free.\nThe way out's through the kitchen, past the tea."
  :pump       => "The pump's been dry since nineteen ninety-four.\nIt took a horse. Do mind the kitchen floor."
  :haystack   => "The hay is in, and flatter than we'd planned.\nIt's now the biggest doormat in the land."
  :tower      => "The tower leans, as wicked towers should.\nIt's all that guilt. It isn't just the wood."
  :bustle     => "They say a horseshoe's lucky, and I find\nI'll have good luck for weeks, but all behind."
  :wig        => "And if you thought you saw me lose my hair,\nThat was the moon. A preview. Don't you stare."
  :curtsy     => "We've learned a dance they do in parts of France,\nWhere half of you says thanks, and half says dance."
  :concertina => "Our horse comes in a handy travel size.\nIt brings a little water to his eyes."
  :stretch    => "He also comes in long, for parties. Please\nBook early, and allow for extra knees."
  :denial     => "He said he never saw a thing, it's true.\nHe's modest. And a fly was passing through."
  :confession => "Our horse confessed that he had pinched the moon.\nThe case is dropped. He thought that I said spoon."
  :glue       => "He took a job in glue, but by good luck\nHe changed his mind before he'd really stuck."
  :waking     => "He woke the Baron up, which shows his art:\nIt's only fair to give the man a start."
}
