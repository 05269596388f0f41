// A plain model of the night, which goes by the typed lines and says what the couple should bring
// up. It imports nothing, so that a slip in the game's rules can't be in here too.

const places = ["gate", "pump", "trapdoor", "haystack", "tower"]

table Job  | scene: Str | beats: Int | credit: Str {
  entrance | "One"      | 7          | "When you came out to the trapdoor"
  witness  | "Two"      | 6          | "So that's what the nod's for"
  offer    | "Two"      | 5          | "you shook your head at him"
  hornpipe | "Three"    | 6          | "Dancing and neighing, on your own"
  key      | "Three"    | 10         | "You took that key off"
  door     | "Four"     | 11         | "Lovely kick, on the door"
  tunnel   | "Four"     | 9          | "You sat on the vicar"
  posy     | "Five"     | 12         | "you went over to her"
  polka    | "Six"      | 5          | "You got your polka in"
  bow      | "Six"      | 6          | "bow"
}

table changed_credit(job: Job) -> Str {
  :witness  => "You shook your head when she asked if you'd done it"
  :offer    => "you nodded to say you minded"
  :hornpipe => "Conducting and neighing, on your own"
  :door     => "You bit that door open"
  else      => panic("this job is the same in every script")
}

table head_doing(line: Str) -> Str? {
  "stop the head" => "keeping still"
  "left"          => "steering left"
  "right"         => "steering right"
  "nod"           => "nodding"
  "shake"         => "shaking"
  "neigh"         => "neighing"
  "bite"          => "biting"
  "nuzzle"        => "nuzzling"
  "bow"           => "bowing"
  else            => none
}

table rear_doing(line: Str) -> Str? {
  "stop the rear" => "standing still"
  "trot"          => "trotting"
  "dance"         => "dancing"
  "kick"          => "kicking"
  "sit"           => "sitting"
  "swish"         => "swishing"
  else            => none
}

// The phrases that one paragraph of their talk has to have.
pub type Remark = List<Text>

pub type Diary {
  script: Int,
  is_in_head: Bool = false,
  head: Text = "keeping still",
  rear: Text = "standing still",
  at: Int = 0,
  jobs_over: Int = 0,
  times_asked: Int = 1,
  target: Text = "",  // Where the key or Posy is.
  quiet_beats: Int = 0,
  wriggles: Int = 0,
  managed: Int = 0,
  mishaps: Set<Text> = Set(),
  remarks: List<Remark> = [],
  about_posy: List<Remark> = [],
  has_reached_posy: Bool = false,
  pub readonly untruths: Set<Text> = Set(),  // Phrases that some beat of the night has made false.
}

pub fn Diary.of(script: Int, lines: [Text]) -> Diary {
  var diary = Diary { script }
  for line in lines { diary.note(line) }
  diary
}

// Whether tonight's script has the job's second version.
fn Diary.is_changed(self, job: Job) -> Bool {
  match job {
    :witness => @script is 2 | 4 | 6 | 8 | 10 | 12 | 14 | 16
    :offer => @script is 3 | 4 | 7 | 8 | 11 | 12 | 15 | 16
    :hornpipe => @script is 5..=8 | 13..=16
    :door => @script >= 9
    else => false
  }
}

fn Diary.place(self) -> Str { places[@at] }

fn Diary.note(edit self, line: Str) {
  if line is "help" | "rhubarb" { return }

  if line == "wriggle" {
    @is_in_head = not @is_in_head
    @wriggles += 1
  }

  if @is_in_head and head_doing(line) is some(doing) { @head = doing }
  if not @is_in_head and rear_doing(line) is some(doing) { @rear = doing }
  var step = 0
  if @rear == "trotting" and @head == "steering left" { step = -1 }
  if @rear == "trotting" and @head == "steering right" { step = 1 }
  runs_off = not (0 <= @at + step < places.size)
  if not runs_off { @at += step }

  job = Job.all[@jobs_over]
  mishaps_before = @mishaps.size
  for (mishap, happens, remark) in @possible_mishaps(job, runs_off) {
    if happens and not @mishaps.has(mishap) {
      @mishaps.add(mishap)
      @remarks.push([remark])
    }
  }

  @note_untruths(job, had_mishap: @mishaps.size > mishaps_before)
  if @times_asked == 0 {
    if job == :key {
      @target = if @at < 2 { "haystack" } else { "pump" }
    }

    if job == :posy {
      @target = if @at < 2 { "tower" } else { "gate" }
    }

    @times_asked = 1
  } else if @is_doing(job) {
    @quiet_beats += 1
    if job != :posy or @quiet_beats == 3 { @finish(job, is_managed: true) }
  } else if @times_asked == job.beats {
    @finish(job, is_managed: false)
  } else {
    @times_asked += 1
  }
}

// Any beat of a job can make a phrase false, even one that's too early to count.
fn Diary.note_untruths(edit self, job: Job, had_mishap: Bool) {
  if denial(job, @is_changed(job)) is some(phrase) and @is_doing(job) { @untruths.add(phrase) }
  if job != :posy or @times_asked == 0 { return }

  // Steering and trotting are how the horse gets to her, so they don't count until she has hold.
  if @place() == @target { @has_reached_posy = true }
  is_still = @head == "keeping still" and @rear == "standing still"
  is_arriving = @quiet_beats == 0
    and @head is "keeping still" | "steering left" | "steering right"
    and @rear is "standing still" | "trotting"
  if @has_reached_posy and (had_mishap or not (is_still or is_arriving)) {
    @untruths.add("didn't do anything at all")
  }
}

// The words that say that the horse never even tried. The rest say only that it didn't work.
table denial(job: Job, is_changed: Bool) -> Str? {
  :witness  | false => "She wanted a nod, and she got"
  :witness  | true  => "She wanted a shake, to clear your name, and she got"
  :hornpipe | false => "We didn't get the hornpipe"
  :hornpipe | true  => "We never got the tail and the tune together"
  :polka    | _     => "You didn't dance the polka"
  :bow      | _     => "you never took your bow"
  _         | _     => none
}

table too_early(job: Job, is_changed: Bool) -> Str {
  :witness  | false => "You nodded before she'd finished asking"
  :witness  | true  => "You shook your head before she'd accused you"
  :hornpipe | false => "We had one bar of the hornpipe"
  :hornpipe | true  => "You conducted one bar"
  :polka    | _     => "You'd finished your polka before"
  :bow      | _     => "You bowed along with the company"
  _         | _     => panic("the couple never deny this job")
}

fn Diary.possible_mishaps(self, job: Job, runs_off: Bool) -> List<(Text, Bool, Text)> {
  kicked = if @rear == "kicking" { @place() } else { "" }
  asked: Job? = if @times_asked > 0 { job } else { none }
  scene = "Scene {job.scene}"
  changed = @is_changed(job)
  [
    ("gate", kicked == "gate" or (runs_off and @at == 0), "You had the gate down in {scene}."),
    ("pump", kicked == "pump", "When you kicked the pump, in {scene},"),
    ("hay", kicked == "haystack" or @sits_on("haystack"), "haystack you flattened in {scene} "),
    (
      "tower",
      (kicked == "tower" and (job != :door or (changed and asked == :door)))
        or (runs_off and @at > 0),
      "hit it, in {scene}.",
    ),
    ("Dame", kicked == "trapdoor", "You kicked the postman in {scene}."),
    ("wig", @head == "biting" and @place() == "trapdoor", "the Dame's wig off in {scene}."),
    ("curtsy", @head == "bowing" and @rear == "dancing", "In {scene} you were bowing at one end"),
    ("squash", @head == "bowing" and @rear == "trotting", "into your own bow in {scene}."),
    (
      "stretch",
      @head.starts_with("steering") and @rear == "sitting",
      "In {scene} your front set off",
    ),
    (
      "lie",
      asked == :witness and not changed and @head == "shaking",
      "You told them you never saw",
    ),
    ("confession", asked == :witness and changed and @head == "nodding", "You confessed"),
    (
      "glue",
      asked == :offer and not changed and @head == "nodding",
      "You nodded at the glue factory",
    ),
    (
      "glue",
      asked == :offer and changed and @head == "shaking",
      "You shook your head at the glue factory",
    ),
    ("noise", asked == :key and @head == "neighing", "You neighed the Baron awake"),
  ]
}

fn Diary.sits_on(self, place: Str) -> Bool { @rear == "sitting" and @place() == place }

fn Diary.is_doing(self, job: Job) -> Bool {
  match job {
    :entrance => @place() == "trapdoor"
    :witness => @head == if @is_changed(job) { "shaking" } else { "nodding" }
    :offer => @head == if @is_changed(job) { "nodding" } else { "shaking" }
    :hornpipe => @head == "neighing"
      and @rear == if @is_changed(job) { "swishing" } else { "dancing" }
    :key => @head == "biting" and @place() == @target
    :door if @is_changed(job) => @head == "biting" and @place() == "tower"
    :door => @rear == "kicking" and @place() == "tower"
    :tunnel => @sits_on("trapdoor")
    :posy => @place() == @target
      and @head is "keeping still" | "nuzzling" | "bowing"
      and @rear is "standing still" | "sitting"
    :polka => @rear == "dancing"
    :bow => @head == "bowing"
  }
}

fn Diary.finish(edit self, job: Job, is_managed: Bool) {
  remark = if is_managed { @credit(job) } else { @blame(job) }
  if job == :posy {
    missed: Text = if @is_in_head { "you won't have heard" } else { "you won't have seen" }
    @about_posy.push(remark + [missed])
  } else {
    @remarks.push(remark)
  }

  @managed += Int(is_managed)
  @jobs_over += 1
  @times_asked = 0
  @quiet_beats = 0
}

fn Diary.credit(self, job: Job) -> Remark {
  if @is_changed(job) { return ["{changed_credit(job)}"] }

  detail: Text = match (job, @head[..], @rear[..]) {
    (:posy, "nuzzling", _) => "you gave her your nose"
    (:posy, "bowing", _) => "you put your head down"
    (:posy, _, "sitting") => "you sat down"
    (:posy, _, _) => "you just stood there"
    (:bow, _, "standing still") => "a proper bow, with all four feet on the floor"
    (:bow, _, _) => "you took your bow with the back end still {@rear}."
    else => ""
  }

  ["{job.credit}", detail]
}

fn Diary.blame(self, job: Job) -> Remark {
  if denial(job, @is_changed(job)) is some(phrase) and @untruths.has(phrase) {
    return ["{too_early(job, @is_changed(job))}"]
  }

  is_still = @head == "keeping still" and @rear == "standing still"
  pose: Text = if is_still {
    "standing like a sideboard"
  } else {
    "{@head} in front and {@rear} behind"
  }

  match job {
    :entrance => ["You never got to the trapdoor", "find you by the {@place()}."]
    :witness if @is_changed(job) => [
      "wanted a shake, to clear your name, and she got a head {@head}.",
    ]
    :witness => ["She wanted a nod, and she got a head {@head}."]
    :offer if @is_changed(job) => ["if she hadn't nodded your head for you"]
    :offer => ["if she hadn't shaken your head for you"]
    :hornpipe if @is_changed(job) => ["the tail and the tune together. We got a horse {pose}."]
    :hornpipe => ["We didn't get the hornpipe. We got a horse {pose}."]
    :key => ["You left that key on its nail. You were by the {@place()} "]
    :door if @is_changed(job) => ["You didn't get that padlock off"]
    :door => ["You didn't kick the door in"]
    :tunnel => ["sit on the vicar for you, while you were {@rear} by the {@place()}."]
    :posy if @quiet_beats > 0 => ["You got to that little girl", "me speaking up"]
    :posy => ["could have done with a quiet horse", "by the {@place()}, {pose}.", "me speaking up"]
    :polka => ["You didn't dance the polka"]
    :bow => ["you never took your bow. The curtain came across with you {pose}."]
  }
}

// One remark for each paragraph after the heading, if the night ended here.
pub fn Diary.talk(self) -> List<Remark> {
  things_done = @remarks + @about_posy
  sign_off: Remark = ["That was script {@script} of 16."]
  if Job.all.get(@jobs_over) is some(job) {
    rescue = if job == :posy and @times_asked > 0 { "Posy gets her line from Len. " } else { "" }
    greeting: Remark = ["before the end of Scene {job.scene},", "itself. {rescue}Maud and Len"]
    return [greeting] + things_done + [["There's a matinee on Saturday"], sign_off]
  }

  changes: Text = match @wriggles {
    0 => "You never left the back end"
    1 => "You changed ends 1 time."
    else => "You changed ends {@wriggles} times."
  }

  verdict: Text = match (@managed, @mishaps.size) {
    (10, 0) => "Every cue, and nothing broken"
    (10, _) => "Every cue, you got, and some that weren't there"
    (0, _) => "Not one cue"
    else => "I made it {@managed} out of 10,"
  }

  parting: List<Remark> = [["All those little girls"], [verdict], ["the car park"], ["THE END"]]
  [[changes]] + things_done + parting + [sign_off]
}
