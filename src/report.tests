import ./places

const studio = """
  file,frames,pitch
  a.wav,1000,
  b.wav,500,
  empty.wav,0,
  c4.wav,1000,C4
  f4.wav,1000,F4
  """

// Returns the report's lines about faults, for a map of the keys C4 to D4.
fn faults_in(map: Str) -> Text {
  folder = places.folder_of("/studio/map")
  instrument = instruments.parse("{map}\n<control> check_lokey=60 check_hikey=62", folder)
  report = of("map", instrument, recordings.parse(studio, folder))
  report.lines.filter_map(line => line.strip_prefix("  ")).join("\n")
}

test "holes say which pedal positions and takes they're on" {
  expect faults_in("""
    <region> sample=a.wav key=60 hicc64=63
    <region> sample=a.wav key=61 hicc64=62
    <region> sample=a.wav key=61 locc64=64
    <region> sample=a.wav key=62 seq_length=3
    """)
    == """
      hole: key C4 (60), velocity 1-127, pedal down
      hole: key C#4 (61), velocity 1-127, pedal at 63
      hole: key D4 (62), velocity 1-127, takes 2-3 of 3
      """
}

test "an overlap lists its regions" {
  expect faults_in("<region> sample=a.wav\n<region> sample=b.wav lovel=127 hicc64=63") == """
    overlap: keys C4 to D4 (60-62), velocity 127, pedal up
      line 1: a.wav
      line 2: b.wav
    """
}

test "declared layers aren't overlaps" {
  expect faults_in("<region> sample=a.wav <region> sample=b.wav check_layer=room") == ""
}

test "a crossfade on any axis isn't an overlap" {
  axis = each("key", "vel", "cc64")
  expect faults_in("""
    <region> sample=a.wav xfout_lo{axis}=60 xfout_hi{axis}=62
    <region> sample=b.wav xfin_lo{axis}=60 xfin_hi{axis}=62
    """)
    == ""
}

test "a crossfade isn't an overlap when both regions end up fading out together" {
  expect faults_in("""
    <group> sample=a.wav
    <region> xfout_lovel=1 xfout_hivel=127
    <region> xfin_lovel=1 xfin_hivel=64 xfout_lovel=64 xfout_hivel=127
    <region> xfin_lovel=64 xfin_hivel=127
    """)
    == ""
}

test "a crossfade isn't an overlap when both regions begin fading in together" {
  expect faults_in("""
    <group> sample=a.wav
    <region> xfout_lovel=20 xfout_hivel=60
    <region> xfin_lovel=20 xfin_hivel=60 xfout_lovel=60 xfout_hivel=100
    <region> xfin_lovel=20 xfin_hivel=100
    """)
    == ""
}

test "fades that both reach nothing leave a hole" {
  expect faults_in("""
    <region> sample=a.wav xfout_lovel=50 xfout_hivel=60
    <region> sample=b.wav xfin_lovel=60 xfin_hivel=70
    """)
    == "hole: keys C4 to D4 (60-62), velocity 60"
}

test "a release sample neither fills a hole nor doubles the note" {
  expect faults_in("<region> sample=a.wav hikey=61 <region> sample=b.wav trigger=release")
    == "hole: key D4 (62), velocity 1-127"
}

test "a map can't send escapes to the terminal" {
  expect not faults_in("<group> sample=\u{1B}[2J <region> <region>").contains("\u{1B}")
}

expect faults_in("<region> sample=a.wav volume=3 pan=1") == "not checked: pan, volume"

test "neighboring missing recordings are one range, and aren't holes as well" {
  expect faults_in("""
    <region> sample=a.wav key=60
    <region> sample=lost.wav key=61
    <region> sample=empty.wav lokey=62 hikey=62
    """)
    == """
      missing recording: keys C#4 to D4 (61-62), velocity 1-127
        line 2: lost.wav isn't in the inventory
        line 3: empty.wav has no frames
      """
}

test "a recording is missed even outside the declared range, and faded to nothing" {
  expect faults_in(
    "<region> sample=a.wav\n<region> sample=lost.wav key=21 xfin_lokey=30 xfin_hikey=40"
  ) == """
    missing recording: key A0 (21), velocity 1-127
      line 2: lost.wav isn't in the inventory
    """
}

test "a region that starts beyond its recording has nothing to play" {
  expect faults_in("""
    <region> sample=a.wav key=60 offset=999
    <region> sample=a.wav key=61 offset=1000
    <region> sample=a.wav key=62 offset=5000 end=6000
    <region> sample=empty.wav key=63 offset=1
    """)
    == """
      missing recording: key D#4 (63), velocity 1-127
        line 4: empty.wav has no frames
      nothing to play: keys C#4 to D4 (61-62), velocity 1-127
        line 2: a.wav starts at frame 1000, but its last frame is 999
        line 3: a.wav starts at frame 5000, but its last frame is 999
      """
}

test "a region has nothing to play if offset_random can start it beyond its recording or its end" {
  expect faults_in("""
    <group> sample=a.wav offset=900 offset_random=100
    <region> key=60 offset_random=99
    <region> key=61 offset=0 end=101
    <region> key=62
    <region> key=63 end=1000
    <region> key=64 offset=0 end=100
    <region> key=65 offset=1000
    <region> key=66 offset_random={Int.max_value()}
    <region> key=67 sample=empty.wav
    """)
    == """
      missing recording: key G4 (67), velocity 1-127
        line 9: empty.wav has no frames
      nothing to play: keys D4 to F#4 (62-66), velocity 1-127
        line 4: a.wav can start at frame 1000 with offset_random, but its last frame is 999
        line 5: a.wav can start at frame 1000 with offset_random, but its last frame is 999
        line 6: a.wav can start at frame 100 with offset_random, which isn't before the end at 100
        line 7: a.wav starts at frame 1000, but its last frame is 999
        line 8: a.wav can start at frame 9223372036854776707 with offset_random, but its last frame is 999
      not checked: offset_random
      """
}

test "a loop is bad if offset_random can start a note after it, and not just inside it" {
  expect faults_in("""
    <group> sample=a.wav loop_start=10 loop_end=500 offset_random=100
    <region> lokey=60 hikey=61 offset=400
    <region> key=62 offset=401
    <region> key=63 offset=501
    """)
    == """
      bad loop: keys D4 to D#4 (62-63), velocity 1-127
        line 3: a.wav loops to frame 500, but playing can start at frame 501 with offset_random
        line 4: a.wav loops to frame 500, but playing starts at frame 501
      not checked: offset_random
      """
}

test "an inherited loop is judged against each region's own recording" {
  expect faults_in("""
    <group> loop_start=10 loop_end=500
    <region> sample=a.wav key=60
    <region> sample=b.wav key=61
    <region> sample=a.wav key=62 loopstart=500
    <region> sample=a.wav key=63 loop_start=-1 loop_mode=loop_sustain
    <region> sample=a.wav key=64 loop_end=20.5 loop_mode=loop_continuous
    <region> sample=b.wav key=65 loop_mode={each("no_loop", "one_shot")}
    """)
    == """
      bad loop: keys C#4 to E4 (61-64), velocity 1-127
        line 3: b.wav loops to frame 500, but its last frame is 499
        line 4: a.wav loops from frame 500, which isn't before the end at 500
        line 5: a.wav loops from frame -1, but its first frame is 0
        line 6: a.wav loops at "20.5", which isn't a whole frame number
      """
}

test "a loop with no start begins at frame 0" {
  expect faults_in("<region> sample=a.wav loop_end=1") == "not checked: stored loop points"
  expect faults_in("<region> sample=a.wav loop_end=0")
    .ends_with("from frame 0, which isn't before the end at 0\nnot checked: stored loop points")
}

test "a loop that's never reached is reported even if its recording is missing or too short" {
  (region, why) = each(
    ("lost.wav end=100 loop_end=900", "loops to frame 900, but playing ends at frame 100"),
    ("lost.wav end=100 loop_start=500", "loops from frame 500, which isn't before the end at 100"),
    ("a.wav offset=1000 loop_start=10", "loops to frame 999, but playing starts at frame 1000"),
  )
  expect faults_in("<region> sample={region}").ends_with("{why}\nnot checked: stored loop points")
}

test "overstretched keys merge across regions, within the declared range" {
  expect faults_in("""
    <region> sample=c4.wav hikey=61 check_stretch=0 tune=-2.5
    <region> sample=f4.wav lokey=62 pitch_keycenter=sample transpose=-1
    """)
    == """
      overstretched: keys C#4 to D4 (61-62), velocity 1-127
        line 1: c4.wav reaches 1 semitone above its C4, and the limit is 0
        line 2: f4.wav reaches 4 semitones below its F4, and the limit is 3
      """
}

test "a stretch isn't measured on a key where the region has faded out" {
  expect faults_in("""
    <group> sample=c4.wav check_stretch=0
    <region> xfout_lokey=60 xfout_hikey=62
    <region> lokey=62
    """)
    == """
      overstretched: keys C#4 to D4 (61-62), velocity 1-127
        line 2: c4.wav reaches 1 semitone above its C4, and the limit is 0
        line 3: c4.wav reaches 2 semitones above its C4, and the limit is 0
      """
}

test "pitch_random neither adds a fault of pitch nor excuses one" {
  tune = each(0, 49, 50, 51, -50, -51)
  map = "<region> sample={each("c4.wav", "f4.wav transpose=-5")} check_stretch=2 tune={tune}"
  expect faults_in("{map} pitch_random=50")
    == faults_in("{map} pan=0").replace("pan", "pitch_random")
}

test "noises and fixed pitches aren't overstretched" {
  expect faults_in("<region> sample=a.wav pitch_keycenter=0") == ""
  expect faults_in("<region> sample=f4.wav pitch_keycenter=f4 pitch_keytrack=0") == ""
}

test "a recording that's mapped as another pitch is reported" {
  expect faults_in("<region> sample=c4.wav hikey=61\n<region> sample=f4.wav key=62") == """
    wrong pitch: key D4 (62), velocity 1-127
      line 2: f4.wav is recorded at F4 (65), but mapped as D4 (62)
    """
}

test "one layer doesn't hide a hole in another" {
  expect faults_in("""
    <region> sample=a.wav key=60
    <region> sample=a.wav key=62
    <region> sample=b.wav check_layer=hammers
    """)
    == "hole in layer main: key C#4 (61), velocity 1-127"
}

test "a layer may cover only part of the range" {
  limit = each("locc64=64", "hikey=60", "lovel=100", "xfin_lovel=60 xfin_hivel=100", "key=90")
  expect faults_in("<region> sample=a.wav <region> sample=b.wav check_layer=extra {limit}") == ""
}

test "a whole layer is asked for its notes even if none is heard in the declared range" {
  unheard = each("key=90", "xfin_lokey=70 xfin_hikey=80")
  expect faults_in("<region> sample=a.wav {unheard} <region> sample=b.wav check_layer=hammers")
    == "hole in layer main: keys C4 to D4 (60-62), velocity 1-127"
}

test "a hole in every layer is reported once" {
  expect faults_in("""
    <group> sample=a.wav <region> key=60 <region> key=62
    <group> sample=b.wav check_layer=room <region> key=60 <region> key=62
    """)
    == "hole: key C#4 (61), velocity 1-127"
}

test "release holes come after the holes in every layer, whatever else sounds there" {
  expect faults_in("""
    <group> sample=a.wav <region> hikey=60
    <group> sample=a.wav trigger=release <region> key=60 <region> key=62
    <group> sample=b.wav check_layer=room check_whole=yes
    <region> key=62 <region> trigger=release
    """)
    == """
      hole: key C#4 (61), velocity 1-127
      hole in layer main: key D4 (62), velocity 1-127
      hole in layer room: key C4 (60), velocity 1-127
      release hole in layer main: key C#4 (61), velocity 1-127
      """
}

test "even a whole layer's release samples may stop short" {
  limit = each("hikey=60", "lovel=100", "hicc64=63", "key=60 <region> key=90 trigger=release")
  expect faults_in("<group> sample=a.wav check_whole=yes <region> <region> trigger=release {limit}")
    == ""
}

// Like `faults_in`, without the line that each switch has.
fn switched_faults_in(map: Str) -> Text {
  faults_in(map).lines().filter(line => not line.starts_with("checked with ")).join("\n")
}

test "a map with a single articulation names no switch in its faults" {
  expect switched_faults_in("<region> sample=a.wav sw_last=24 sw_default=24 lokey=60 hikey=61")
    == "hole: key D4 (62), velocity 1-127"
}

test "a range that only some articulations have is reported for each of them, after the others" {
  expect switched_faults_in("""
    <global> sample=a.wav
    <region> key=61
    <region> key=60 sw_last=26 seq_length=2
    <region> key=60 sw_last=25
    <region> key=60 sw_last=24 seq_length=2
    """)
    == """
      hole: key D4 (62), velocity 1-127
      hole: key C4 (60), velocity 1-127, before any switch
      hole: key C4 (60), velocity 1-127, take 2 of 2, switch C1 (24)
      hole: key C4 (60), velocity 1-127, take 2 of 2, switch D1 (26)
      """
}

test "a shared region's fault is reported for each articulation if it merges further in one" {
  expect switched_faults_in("""
    <global> sw_default=24 <region> sample=a.wav key=60 <region> sample=lost.wav key=61
    <region> sample=a.wav key=62 sw_last=24
    <region> sample=gone.wav key=62 sw_last=25
    """)
    == """
      missing recording: key C#4 (61), velocity 1-127, switch C1 (24)
        line 1: lost.wav isn't in the inventory
      missing recording: keys C#4 to D4 (61-62), velocity 1-127, switch C#1 (25)
        line 1: lost.wav isn't in the inventory
        line 3: gone.wav isn't in the inventory
      """
}

test "the same range in two layers isn't one fault" {
  expect switched_faults_in("""
    <global> sample=a.wav sw_default=24 check_whole=yes lokey=60
    <region> sw_last=25 check_layer=bow
    <region> sw_last=24
    """)
    == """
      hole in layer bow: keys C4 to D4 (60-62), velocity 1-127, switch C1 (24)
      hole in layer main: keys C4 to D4 (60-62), velocity 1-127, switch C#1 (25)
      """
}

test "a label can't send escapes to the terminal" {
  expect not faults_in("<region> sample=a.wav key=60 sw_last=24 sw_label=\u{1B}[2J")
    .contains("\u{1B}")
}

test "clashes come last, merge across neighboring switches and spare the keys between others" {
  expect switched_faults_in("""
    <global> sample=a.wav sw_lokey=24 sw_hikey=30 sw_default=24
    <group> lokey=60 <region> sw_last=24 <region> sw_last=25 <region> sw_last=27
    <group> <region> trigger=release hikey=30 lovel=100
    <region> sample=f4.wav key=40
    """)
    == """
      wrong pitch: key E2 (40), velocity 1-127
        line 4: f4.wav is recorded at F4 (65), but mapped as E2 (40)
      switch clash: keys C1 to C#1 (24-25), velocity 100-127
        line 3: a.wav
      switch clash: key D#1 (27), velocity 100-127
        line 3: a.wav
      """
}

test "a region that has faded out on a switch's key doesn't clash" {
  expect switched_faults_in(
    "<region> sample=a.wav sw_last=24 sw_default=24 xfin_lokey=24 xfin_hikey=30"
  ) == ""
}

test "a switch inside the declared range is a hole where it's silent, and a clash where it isn't" {
  expect switched_faults_in("""
    <global> sample=a.wav sw_last=62 sw_default=62 <region> hikey=61
    <region> key=62 hicc64=63
    """)
    == """
      hole: key D4 (62), velocity 1-127, pedal down
      switch clash: key D4 (62), velocity 1-127, pedal up
        line 2: a.wav
      """
}

test "a switch that loses its regions is a hole, wherever it stands among the others" {
  header = each("global", "master", "group")
  lost = each(24, 25, 26)
  left_behind = each("", "<control>", "<group> pan=0")
  var map = ""
  for key in 24..=26 {
    rest = if key == lost { left_behind } else { "<region> sample=a.wav lokey=60" }
    map.add("<{header}> sw_default=24 sw_last={key} {rest}\n")
  }

  expect switched_faults_in(map).cut('\n').0
    == "hole: keys C4 to D4 (60-62), velocity 1-127, switch {midi.key_name(lost)} ({lost})"
}

type Length = Int where 2 <= it <= 100

type Mishap =
  | nothing
  | take_left_out
  | take_pasted_twice
  | take_lost
  | every_take_lost
  | layers_not_declared

// Five layers may need billions of strikes to repeat together, so this can't pass by trying each.
test "a layer's takes are checked whatever the other layers' rotations" (
  lengths: [Length; 5],
  seed: u8,
) {
  mishap = each(Mishap.all)
  unlucky = Int(seed) % lengths[0] + 1
  var map = ""
  for layer, length in lengths {
    sample = if mishap == :every_take_lost { "lost.wav" } else { "a.wav" }
    name = if mishap == :layers_not_declared { "main" } else { "l{layer}" }
    map.add("<group> sample={sample} lokey=60 hikey=62 check_layer={name} seq_length={length}\n")
    for position in 1..=length {
      region = "<region> seq_position={position}\n"
      map.add(match if layer == 0 and position == unlucky { mishap } else { Mishap.nothing } {
        :take_left_out => ""
        :take_pasted_twice => region + region
        :take_lost => region + "sample=lost.wav\n"
        :nothing | :every_take_lost | :layers_not_declared => region
      })
    }
  }

  notes = "keys C4 to D4 (60-62), velocity 1-127"
  that_take = "{notes}, take {unlucky} of {lengths[0]}"
  (heading, blamed) = match mishap {
    :nothing => ("", 0)
    :take_left_out => ("hole in layer l0: {that_take}", 0)
    :take_pasted_twice => ("overlap: {that_take}", 2)
    :take_lost => ("missing recording: {that_take}", 1)
    :every_take_lost => ("missing recording: {notes}", lengths.sum())
    :layers_not_declared => ("overlap: {notes}", lengths.sum())
  }

  faults = faults_in(map)
  expect faults.cut('\n').0 == heading
  expect faults.count("\n") == blamed and faults.count("\n  line ") == blamed
}
