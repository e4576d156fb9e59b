// Splits a device's configuration dump into interface blocks.
pub module

import text_search { Span }
import ./descriptions { spans_in }
import ./hostnames
import ./indented
import ./junos
import ./lines { split }
import ./pager

// `blocks` has each interface's lines by its name, in the dump's order. An interface that's
// declared twice is still one interface, so that it can't be linked to itself. `descriptions` says
// where they are in each block that has any, if they were asked for.
pub data Dump {
  blocks: Map<Text, Text>,
  descriptions: Map<Text, List<Span>>,
  hostname: Text?,
  flaws: List<Flaw>,
}

// What may make a dump's results wrong. Its warnings come in this order.
pub type Flaw =
  | no_blocks
  | unmatched_braces
  | unerased_prompt
  | interface_in_banner
  | several_hostnames

// These words follow the dump's name.
pub table Flaw.warning(self) -> Text {
  :no_blocks           => "has no interface blocks"
  :unmatched_braces    => "has braces that don't match, so some interfaces may be missed"
  :unerased_prompt     =>
    "has a pager's prompt that isn't erased, so an ID may go to the wrong interface"
  :interface_in_banner => "has an interface line inside a banner, so interfaces may be missed"
  :several_hostnames   => "has more than one hostname, but is read as one device"
}

// The text has to come from `encoding.decode`, which turns each carriage return into a line break.
pub fn parse(text: Str, with_descriptions: Bool = false) -> Dump {
  (cleaned, has_unerased_prompt) = pager.without_prompts_or_leading_codes(text)
  (lines, banners) = split(cleaned)
  var gathered = Gathered { with_descriptions }
  indented.each_interface_line(lines, (name, line) => gathered.add(name, line, line.size))
  braces_match =
    junos.each_interface_line(lines, (name, line, end) => gathered.add(name, line, end))
  flaws = Flaw.all.filter(flaw => match flaw {
    :no_blocks => gathered.blocks.is_empty()
    :unmatched_braces => not braces_match
    :unerased_prompt => has_unerased_prompt
    :interface_in_banner => banners.any(banner => banner.lines().any(indented.is_declaration))
    :several_hostnames => hostnames.has_several(lines)
  })

  Dump {
    blocks: take gathered.blocks,
    descriptions: take gathered.descriptions,
    hostname: hostnames.first_in(lines),
    flaws,
  }
}

type Gathered {
  with_descriptions: Bool,
  blocks: Map<Text, Text> = Map(),
  descriptions: Map<Text, List<Span>> = Map(),
}

fn Gathered.add(edit self, name: Str, line: Str, statement_end: Int) {
  edit block = @blocks.get_or_insert(name, "")
  if @with_descriptions {
    for span in spans_in(line, statement_end, offset: block.size) {
      @descriptions.get_or_insert(name, []).push(span)
    }
  }

  block.add("{line}\n")
}
