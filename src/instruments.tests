import system { FakeDisk }
import ./zones { span }

with Fs, Disk, FileInfo, FileControl = FakeDisk.new()

fn parse_map(text: Str) -> Instrument { parse(text, places.folder_of("/studio/map.sfz")) }

fn map_refusal(text: Str) -> Text { input.refusal(() => parse_map(text)) }

test "the nearest header's setting wins, and a header forgets those at and below its level" {
  instrument = parse_map("""
    <global> lovel=1 <region> sample=a
    <master> lovel=2 <region> sample=a
    <group> lovel=3 <region> sample=a lovel=4 <region> sample=a
    <group> <region> sample=a
    <group> lovel=5 <master> <region> sample=a
    <master> lovel=6 <global> <group> <region> sample=a
    """)
  expect instrument.regions.map(region => region.voice.velocities.span.low) == [1, 2, 4, 3, 2, 1, 0]
}

test "every setting reaches the region's voice" {
  instrument = parse_map("""
    <control> default_path=piano/
    <region> sample=a.wav
    <group> check_layer=room trigger=release seq_length=3 locc64=64 xfout_locc64=100
    <region> sample=b.wav key=c4 hikey=62 hivel=90 xfin_lovel=10 xfin_hivel=20 seq_position=2
    """)
  expect instrument.layers.map(layer => layer.name) == ["main", "room"]
  expect instrument.regions.map(region => "{region.line} {region.sample}")
    == ["2 piano/a.wav", "4 piano/b.wav"]
  expect instrument.regions[1].voice == Voice {
    region: 1,
    layer: 1,
    trigger: :release,
    keys: Response { span: span(60, 62) },
    velocities: Response { span: span(0, 90), fade_in: span(10, 20) },
    pedal: Response { span: span(64, 127), fade_out: span(100, 127) },
    takes: Takes { first: 2, last: 2, cycle: 3 },
  }
}

fn whole_layers(map: Str) -> List<Text> {
  parse_map("<global> sample=a {map}").layers
    .filter(layer => layer.is_whole())
    .map(layer => layer.name)
}

test "only main is whole, unless a region says otherwise" {
  expect whole_layers("<region> check_layer=room <region>") == ["main"]
  expect whole_layers("<region> <region> check_whole=no <region>").is_empty()
  expect whole_layers("check_layer=room <region> <region> trigger=release check_whole=yes")
    == ["room"]
}

test "check_whole counts only where a region inherits it" {
  expect whole_layers("check_whole=yes <region> check_layer=room <region> check_whole=no")
    == ["room"]
  expect whole_layers("<group> check_whole=no <group> <region>") == ["main"]
}

test "check_whole is yes or no" {
  value = each("", "Yes", "1", "true")
  expect map_refusal("<group>\ncheck_whole={value}") == "2: check_whole={value} must be yes or no"
}

test "a layer that's both whole and not is refused at the first region that disagrees" {
  (first, second) = each(("yes", "no"), ("no", "yes"))
  expect map_refusal("""
    <global> sample=a <region> <region> check_whole={first}
    <group> check_whole={second} <region> check_layer=room
    <region>
    <region>
    """)
    == "3: layer main has both check_whole=yes and check_whole=no"
}

test "a setting's other spelling means the same" {
  (usual, other) = each(
    ("loop_mode=loop_sustain", "loopmode=loop_sustain"),
    ("loop_start=5", "loopstart=5"),
    ("loop_end=5", "loopend=5"),
    ("tune=5", "pitch=5"),
  )
  expect parse_map("<region> sample=a {usual}").regions
    == parse_map("<region> sample=a {other}").regions
}

test "the range is all of MIDI unless the map declares one" {
  expect parse_map("").range
    == Area { keys: span(0, 127), velocities: span(1, 127), pedal: span(0, 127) }
  expect parse_map("<control> check_lokey=a0 check_hikey=c8 check_lovel=5 check_hivel=99").range
    == Area { keys: span(21, 108), velocities: span(5, 99), pedal: span(0, 127) }
}

test "settings that don't choose regions are listed as unchecked" {
  expect parse_map("<group> volume=-3 pan=60 volume=1 <curve> v000=0").unchecked.keys()
    == ["volume", "pan", "<curve>"]
}

test "a setting that could change the verdict is refused" {
  setting = each(
    "lorand=0.5",
    "hirand=0.5",
    "fil_random=100",
    "hicc1=63",
    "sw_down=24",
    "sw_previous=24",
    "sw_lolast=24",
    "on_locc64=1",
    "xfin_locc1=0",
    "check_layre=a",
    "check_lovel=21",
    "default_path=a/",
    "note_offset=12",
    "hikye=60",
    "amplitude_oncc1=100",
    "amp_keytrack=-96",
    "offset_oncc1=5000",
    "delay=100",
    "count=0",
    "polyphony=0",
    "set_cc07=0",
  )
  expect map_refusal("<group>\n{setting}") == "2: {setting} isn't supported under <group>"
}

type Header = control | global | master | group | region | curve

test "a setting that nobody has heard of is refused under any header" (header: Header, n: u32) {
  name = each("x{n}", "volume{n}", "set_cc{n}x", "label_cc", "v{n}x", "v")
  expect map_refusal("<{header.name}>\n{name}=1")
    == "2: {name}=1 isn't supported under <{header.name}>"
}

test "under any header, a setting that matters either takes effect or is refused" {
  header = each(Header.all).name
  setting = each(
    "sample=b",
    "default_path=b/",
    "check_lokey=21",
    "check_hikey=108",
    "check_layer=room",
    "check_whole=no",
    "sw_last=25",
    "sw_default=24",
    "sw_lokey=24",
    "sw_hikey=24",
    "sw_label=Arco",
    "key=60",
    "hivel=64",
    "xfin_hicc64=64",
    "seq_length=2",
    "trigger=release",
    "transpose=1",
    "offset=1",
    "loop_end=9",
  )
  global = "<global> sample=a sw_last=24"
  start = if header == "global" { global } else { "{global} <{header}>" }
  plain = parse_map("{start} <region>")
  changed = parse_map("{start} {setting} <region>") catch mistake {
    expect mistake.message == "{setting} isn't supported under <{header}>"
    return
  }

  expect (changed.range, changed.regions, changed.layers)
    != (plain.range, plain.regions, plain.layers)
}

const labels: List<Text> = [
  "sw_label",
  "global_label",
  "master_label",
  "group_label",
  "region_label",
  "label_cc64",
  "label_key60",
]

// Unicode's white space, other than the two that end a line.
const spaces = "\t\u{B}\u{C} \u{85}\u{A0}\u{1680}\u{2000}\u{2001}\u{2002}\u{2003}\u{2004}\u{2005}"
  + "\u{2006}\u{2007}\u{2008}\u{2009}\u{200A}\u{2028}\u{2029}\u{202F}\u{205F}\u{3000}"

test "a setting after a name or a label takes effect or is refused, whatever parts them" (
  other: Char,
) {
  for name in labels + ["check_layer"] {
    for gap in "{spaces},;{other}".chars {
      for value in ["soft", "very soft"] {
        instrument = parse_map("<region> sample=a {name}={value}{gap}hivel=60") catch _ { continue }
        expect instrument.regions[0].voice.velocities.span.high == 60
      }
    }
  }
}

test "a layer's name is one word, even where it's overridden" {
  gap = each(spaces.char_list())
  setting = "check_layer=main{gap}{each("mic", "hivel{gap}60")}"
  expect map_refusal(
    "<{each("global", "master", "group", "region")}>\n{setting}\ncheck_layer=b sample=a"
  ) == "2: {setting} must be a name with no = or white space"
}

test "a stray = is refused with its setting's line and name, even where that's overridden" {
  name = each(labels + ["check_layer"])
  value = each("=", "a=b", "a = b", "a b\u{A0}hivel=60", "a b,hivel=60")
  message = map_refusal("<{each(Header.all).name}>\n{name}={value}\n{name}=b sample=a")
  expect message.starts_with("2: ") and message.contains("{name}=")
}

test "sw_label is refused where no region could inherit it, unlike the other labels" {
  header = each("control", "curve")
  expect map_refusal("<{header}> group_label=a") == "accepted"
  setting = each("sw_label=a", "sw_label=a=b")
  expect map_refusal("<{header}> {setting}") == "1: {setting} isn't supported under <{header}>"
}

test "a label may have any space, and a layer's name any letter" {
  expect map_refusal("<region> sample=a=b {each(labels)}=Close{each(spaces.char_list())}mic, full")
    == "accepted"
  expect map_refusal("<region> sample=a check_layer={each("close_mic", "Bühne-2", "à", "近")}")
    == "accepted"
}

test "a setting that's otherwise harmless is refused where it could silence a note" {
  setting = each(
    "amplitude=0",
    "amplitude=-0.0",
    "amplitude=1e-9",
    "amplitude=",
    "amplitude=100 percent",
    "group_amplitude=0",
    "volume=-144",
    "master_volume=-80.5",
    "volume=nan",
    "ampeg_sustain=0",
    "ampeg_attack=50000",
    "amp_veltrack=-100",
    "amp_velcurve_64=0",
    "cutoff=0",
    "fil_type=hpf_6p",
    "fil_veltrack=-9600",
    "set_cc7=0",
    "set_cc11=0",
  )
  expect map_refusal("<{each(Header.all).name}>\n{setting}").starts_with("2: {setting} must be ")
}

expect map_refusal("<group> amplitude=0") == "1: amplitude=0 must be a number from 0.01 up"
expect map_refusal("<group> pan=101") == "1: pan=101 must be a number from -100 to 100"
expect map_refusal("<group> xf_velcurve=x") == "1: xf_velcurve=x must be gain or power"
expect map_refusal("<effect> directtomain=0") == "1: <effect> isn't supported"

test "a humanizing setting is accepted under any header, at both ends of its range" {
  (name, value) = each(
    ("pitch_random", "0"),
    ("pitch_random", "7.5"),
    ("pitch_random", "50"),
    ("delay_random", "0"),
    ("delay_random", "0.012"),
    ("delay_random", "1"),
    ("offset_random", "0"),
    ("offset_random", "100.0"),
    ("offset_random", "{Int.max_value()}"),
  )
  header = each(Header.all).name
  unchecked = parse_map("<global> sample=a <{header}> {name}={value}").unchecked
  expect unchecked.keys().filter(listed => listed != "<curve>") == [name]
}

test "a humanizing setting outside its range is refused, even where it's overridden" {
  (name, near_miss, allowed) = each(
    ("pitch_random", "50.001", "a number from 0 to 50"),
    ("delay_random", "1.001", "a number from 0 to 1"),
    ("offset_random", "1.5", "a whole frame number from 0 up"),
  )
  setting = "{name}={each(near_miss, "-1", "-0.001", "", "some", "nan", "inf")}"
  expect map_refusal("<{each(Header.all).name}>\n{setting}\n{name}=0 <region> sample=a {name}=0")
    == "2: {setting} must be {allowed}"
}

test "offset_random is inherited as usual, and so not from <control> or <curve>" {
  instrument = parse_map("""
    <global> sample=a <control> offset_random=8 <curve> offset_random=9 <region>
    <global> sample=a offset_random=1 <region>
    <master> offset_random=2 <region>
    <group> offset_random=3 <region> offset_random=0 <region>
    <master> <region>
    """)
  expect instrument.regions.map(region => region.playback.offset_random) == [0, 1, 2, 0, 3, 1]
}

test "the usual settings of a piano are accepted" {
  expect map_refusal("""
    <control> set_cc7=100 set_cc64=0 label_cc64=Sustain pedal
    <master> ampeg_attack=100 rt_decay=200
    <global> amp_veltrack=73 ampeg_release=0.8 volume=-80 amplitude=0.01 xf_velcurve=power
    <group> group_label=Soft group=1 off_by=2 amp_velcurve_0=0 amp_velcurve_127=1 rt_decay=6
    <region> sample=a pan=-100 fil_type=lpf_2p cutoff=500 fil_veltrack=9600 trigger=attack
    """)
    == "accepted"
}

test "an end that mutes a region is refused, however it's written" {
  end = each("-1", "0", "-1.0", "0.0", "-1e0", "0.5", "")
  expect map_refusal("<group>\nend={end}") == "2: end={end} must be a whole frame number from 1 up"
}

test "a region has to start before it ends" {
  expect map_refusal("<group> end=900.0\n<region> sample=a offset=899") == "accepted"
  expect map_refusal("<group> end=900\n<region> sample=a offset=900")
    == "2: offset=900 isn't before end=900"
  expect map_refusal("<group> offset=-1") == "1: offset=-1 must be a whole frame number from 0 up"
}

test "a region that makes no sense is refused" {
  expect map_refusal("<regoin>") == "1: <regoin> isn't supported"
  expect map_refusal("<region> key=60") == "1: the region has no sample"
  expect map_refusal("<region> sample=a hivel=0") == "1: hivel=0 can't be struck"
  expect map_refusal("<region> sample= key=60") == "1: sample= must be given a name"
  expect map_refusal("<group> hivel=128") == "1: hivel=128 must be a whole number from 0 to 127"
  expect map_refusal("<group> key=h4") == "1: key=h4 must be a key from 0 to 127, or C-1 to G9"
  expect map_refusal("<group> tune=flat") == "1: tune=flat must be a number from -9600 to 9600"
  expect map_refusal("<group> loop_mode=on")
    == "1: loop_mode=on must be no_loop, one_shot, loop_continuous or loop_sustain"
  expect map_refusal("<group> trigger=legato")
    == "1: trigger=legato must be attack, release or release_key"
  expect map_refusal("<group> lokey=61\n<region> sample=a hikey=60")
    == "2: lokey=61 is above hikey=60"
  expect map_refusal("<region> sample=a xfin_lovel=9") == "1: xfin_lovel=9 is above xfin_hivel=0"
  expect map_refusal("<region> sample=a seq_position=2")
    == "1: seq_position=2 is above seq_length=1"
}
