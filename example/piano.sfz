// One octave of a piano, with a few mistakes.
<control> default_path=piano/ check_lokey=c4 check_hikey=b4

<group> hivel=70 xfout_lovel=55 xfout_hivel=70
<region> sample=D4 soft.wav lokey=c4 hikey=f4  pitch_keycenter=d4
<region> sample=A4 soft.wav lokey=f4 hikey=b4  pitch_keycenter=a4

<master> lovel=55 xfin_lovel=55 xfin_hivel=70 seq_length=2
<group> lokey=c4 hikey=f4 pitch_keycenter=d4
<region> sample=D4 loud 1.wav seq_position=1
<region> sample=D4 loud 2.wav seq_position=2
<group> lokey=f#4 hikey=b4 pitch_keycenter=a4
<region> sample=A4 loud 1.wav seq_position=1
<region> sample=A4 loud 2.wav seq_position=2 hivel=120

<master> check_layer=resonance locc64=64 loop_start=4800 loop_end=96000
<region> sample=resonance.wav lokey=c4 hikey=b4
