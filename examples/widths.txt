# The widths that hello.dvi needs, as fractions of the font's size.
# font  code  width
cmr10    50   0.500002  # 2
cmr10    72   0.750002  # H
cmr10   100   0.555557  # d
cmr10   101   0.444446  # e
cmr10   108   0.277779  # l
cmr10   111   0.500002  # o
cmr10   114   0.391668  # r
cmr10   119   0.722224  # w
