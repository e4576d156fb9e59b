// Splits a device's configuration dump into interface blocks.
pub module

import text_search { Span }
import ./descriptions { spans_in }
import ./indented
import ./junos
import ./lines { split }
import ./pager

// `blocks` has each interface's lines by its name, in the dump's order. An interface that's
// declared twice is still one interface, so that it can't be linked to itself. `descriptions` says
// where they are in each block that has any, if they were asked for.
pub data Dump {
  blocks: Map<Text, Text>,
  descriptions: Map<Text, List<Span>>,
  hostname: Text?,
  has_several_hostnames: Bool,
  has_unmatched_braces: Bool,
  has_unerased_prompt: Bool,
  has_interface_in_banner: Bool,
}

// The text has to come from `encoding.decode`, which turns each carriage return into a line break.
pub fn parse(text: Str, with_descriptions: Bool = false) -> Dump {
  (cleaned, has_unerased_prompt) = pager.without_prompts_or_leading_codes(text)
  (lines, banners) = split(cleaned)
  var gathered = Gathered { with_descriptions }
  indented.each_interface_line(lines, (name, line) => gathered.add(name, line, line.size))
  braces_match =
    junos.each_interface_line(lines, (name, line, end) => gathered.add(name, line, end))
  Dump {
    blocks: take gathered.blocks,
    descriptions: take gathered.descriptions,
    hostname: hostname_in(lines),
    has_several_hostnames: Set.of(lines.filter_map(unindented_hostname)).size > 1,
    has_unmatched_braces: not braces_match,
    has_unerased_prompt,
    has_interface_in_banner: banners.any(banner => banner.lines().any(indented.is_declaration)),
  }
}

// Returns the first name that the device gives itself.
fn hostname_in(lines: [Str]) -> Text? {
  for line in lines {
    for keyword in ["hostname ", "sysname ", "host-name ", "set system host-name "] {
      if line.trim().strip_prefix(keyword) is some(name) { return name.trim_suffix(";") }
    }
  }

  none
}

// An indented line may be another section's setting, as `hostname dynamic` is of `router isis`.
fn unindented_hostname(line: Str) -> Text? {
  if not (line.starts_with("hostname") or line.starts_with("sysname")) { return none }
  words = line.words().list()
  if words is ["hostname" | "sysname", _, ..] { words[1..].join(" ") } else { none }
}

type Gathered {
  with_descriptions: Bool,
  blocks: Map<Text, Text> = Map(),
  descriptions: Map<Text, List<Span>> = Map(),
}

fn Gathered.add(edit self, name: Str, line: Str, statement_end: Int) {
  edit block = @blocks.get_or_insert(name, "")
  if @with_descriptions {
    for span in spans_in(line, statement_end, offset: block.size) {
      @descriptions.get_or_insert(name, []).push(span)
    }
  }

  block.add("{line}\n")
}
