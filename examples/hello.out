0: preamble version=2 units=25400000/473628672 magnification=1000 dpi=300 comment="hello"
20: page 1 counts=1 previous=-1
69: font 0 name=cmr10 size=655360 design=655360 checksum=1274110073
91:   char h=0 v=655360 hh=0 vv=42 font=0 name=cmr10 code=72 (H)
92:   char h=491521 v=655360 hh=31 vv=42 font=0 name=cmr10 code=101 (e)
93:   char h=782792 v=655360 hh=49 vv=42 font=0 name=cmr10 code=108 (l)
94:   char h=964837 v=655360 hh=61 vv=42 font=0 name=cmr10 code=108 (l)
95:   char h=1146882 v=655360 hh=73 vv=42 font=0 name=cmr10 code=111 (o)
101:   char h=1693016 v=655360 hh=107 vv=42 font=0 name=cmr10 code=119 (w)
105:   char h=2148127 v=655360 hh=136 vv=42 font=0 name=cmr10 code=111 (o)
106:   char h=2475808 v=655360 hh=157 vv=42 font=0 name=cmr10 code=114 (r)
107:   char h=2732491 v=655360 hh=173 vv=42 font=0 name=cmr10 code=108 (l)
108:   char h=2914536 v=655360 hh=185 vv=42 font=0 name=cmr10 code=100 (d)
110:   rule h=1474563 v=655360 hh=94 vv=42 width=218453 height=26214 pixels=14x2
120: page 2 counts=2 previous=20
165:   special h=0 v=0 hh=0 vv=0 "color push Red"
186:   char h=0 v=655360 hh=0 vv=42 font=0 name=cmr10 code=50 (2)
188: postamble last=120 pages=2 depth=1 height=655360 width=3278057
217: font 0 name=cmr10 size=655360 design=655360 checksum=1274110073
238: trailer postamble=188
ok: 2 pages, and every backpointer matches
