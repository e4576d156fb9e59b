// Splits a device's configuration dump into interface blocks.
pub module

import ./indented
import ./junos
import ./lines { split }
import ./pager

// `blocks` has each interface's lines by its name, in the dump's order. An interface that's
// declared twice is still one interface, so that it can't be linked to itself.
pub data Dump {
  blocks: Map<Text, Text>,
  hostname: Text?,
  has_several_hostnames: Bool,
  has_unmatched_braces: Bool,
  has_unerased_prompt: Bool,
  has_interface_in_banner: Bool,
}

pub fn parse(text: Str) -> Dump {
  cleaned = pager.without_prompts(text)
  (lines, banners) = split(cleaned)
  var blocks = Map<Text, Text>()
  indented.each_interface_line(lines, (name, line) => add_line(edit blocks, name, line))
  braces_match = junos.each_interface_line(lines, (name, line) => add_line(edit blocks, name, line))
  Dump {
    blocks,
    hostname: hostname_in(lines),
    has_several_hostnames: Set.of(lines.filter_map(unindented_hostname)).size > 1,
    has_unmatched_braces: not braces_match,
    has_unerased_prompt: pager.has_prompt(cleaned),
    has_interface_in_banner: banners.any(banner => banner.lines().any(indented.is_declaration)),
  }
}

// Returns the first name that the device gives itself.
fn hostname_in(lines: [Str]) -> Text? {
  for line in lines {
    for keyword in ["hostname ", "sysname ", "host-name ", "set system host-name "] {
      if line.trim().strip_prefix(keyword) is some(name) { return name.trim_suffix(";") }
    }
  }

  none
}

// An indented line may be another section's setting, as `hostname dynamic` is of `router isis`.
fn unindented_hostname(line: Str) -> Text? {
  if not (line.starts_with("hostname") or line.starts_with("sysname")) { return none }
  words = line.words().list()
  if words is ["hostname" | "sysname", _, ..] { words[1..].join(" ") } else { none }
}

fn add_line(edit blocks: Map<Text, Text>, name: Str, line: Str) {
  blocks.get_or_insert(name, "").add("{line}\n")
}
