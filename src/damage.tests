test explain {
  :cut_short                     => "the file ends before this command is complete"
  :undefined_opcode(250)         => "opcode 250 isn't a DVI version 2 command"
  :no_preamble                   => "this isn't a DVI file, since it doesn't begin with a preamble"
  :wrong_version(3)              => "the version is 3, and only version 2 can be read"
  :units_not_positive            => "the numerator, denominator and magnification must all be positive"
  :misplaced(65, :between_pages) => "opcode 65 isn't allowed between pages"
  :misplaced(139, :page)         => "opcode 139 isn't allowed inside a page"
  :misplaced(141, :postamble)    => "opcode 141 isn't allowed inside the postamble"
  :unfinished(:between_pages)    => "the file ends without a postamble"
  :unfinished(:page)             => "the file ends without the end of the page"
  :unfinished(:postamble)        => "the file ends without a trailer"
  :units_differ                  => "the postamble's units or magnification differ from the preamble's"
  :wrong_page_count(3, 2)        => "the postamble's page count is 3, but the file has 2"
  :bad_padding                   => "the trailer must be followed by four or more bytes of 223, and nothing else"
  :position_overflow             => "this moves to a position that doesn't fit in 32 bits"
  :pop_without_push              => "this pop has no push to match it"
  :push_without_pop(1)           => "the page ends with 1 push not popped"
  :push_without_pop(2)           => "the page ends with 2 pushes not popped"
  :stack_too_deep                => "this push makes the stack deeper than a postamble can declare"
  :depth_understated(1, 2)       => "the postamble's stack depth is 1, but the pages need 2"
  :no_font_selected              => "this character comes before the page has selected a font"
  :bad_font_size(7)              => "font 7's size and design size must be from 1 to 2^27 - 1"
  :font_redefined(7)             => "this definition of font 7 differs from the earlier one"
  :font_undefined(7)             => "font 7 is selected before it's defined"
  :font_not_in_postamble(7)      => "the postamble doesn't define font 7"
}
