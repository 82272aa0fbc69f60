// The layout and the phrases that both reports share.
import printf
import ./assembly { Assembly }
import ./cluster { Group }
import ./find { Find, Percent }
import ./links { Link }
import ./resemblance { Resemblance }

// `has_faults` says whether the text lists a contradiction or a doubtful chain.
pub data Report { text: Text, has_faults: Bool }

pub spec fn printed(title: Str, lines: [Text]) -> [u8] {
  if lines.size == 0 { return "{title}\n  none\n".bytes }
  "{title}\n".bytes + lines.flat_map(line => "  {printf.replace_control_chars(line)}\n".bytes)
}

// A clay's or a layer's name may have control characters, so each line is made safe.
pub fn section(title: Str, lines: [Text]) -> Text {
  claim result.bytes == printed(title, lines)

  var text = "{title}\n"
  for line in lines { text.add("  {printf.replace_control_chars(line)}\n") }
  if lines.is_empty() { text.add("  none\n") }
  text
}

pub spec fn written(member: Size, finds: [Find]) -> [u8] {
  find = finds.get(member) else return []
  signed_decimal(find.fragment.bag) + ['.'] + signed_decimal(find.fragment.piece)
}

// A group is named after its first fragment, so that other groups' notes never rename it.
pub fn group_name(assembly: Assembly, group: Group) -> Text {
  first = assembly.finds[group.members[0]].fragment
  if group.is_unjoined() { "fragment {first}" } else { "vessel {first}" }
}

pub fn marked_name(assembly: Assembly, group: Group) -> Text {
  "{group_name(assembly, group)}{mark(group.is_flagged())}"
}

pub fn mark(is_flagged: Bool) -> Str {
  if is_flagged { " (flagged)" } else { "" }
}

pub fn details(group: Group) -> Text {
  "rim {percent(group.rim)}; {labeled("clay", group.clays)}; {labeled("layer", group.layers)}"
}

pub fn labeled(label: Str, names: [Text]) -> Text {
  match names {
    [] => "{label} unknown"
    [only] => "{label} {quoted_if_needed(only)}"
    else => "{label}s {names.map(each => quoted_if_needed(each)).join(", ")}"
  }
}

// A report divides its lists with commas and semicolons, so a layer or clay that has one is quoted.
// So is one that would seem to open a quote.
pub fn quoted_if_needed(text: Str) -> Text {
  if not (text.has(',') or text.has(';') or text.starts_with(`"`)) { return text }
  "\"{text.replace(`"`, `""`)}\""
}

pub fn percent(share: Percent) -> Text { "{share.text().without_trailing_zeros()}%" }

pub spec fn citation(link: Link, finds: [Find]) -> [u8] {
  opaque
  sign = match link.relation {
    :joins => " + "
    :resembles => " ~ "
    :excludes => " ! "
  }

  "line ".bytes
    + signed_decimal(link.line)
    + ": ".bytes
    + written(link.left, finds)
    + sign.bytes
    + written(link.right, finds)
}

// This gives the statement and not its whole line, part of which may have been retracted.
pub fn cited(assembly: Assembly, link: Link) -> Text {
  claim result.bytes == citation(link, assembly.finds)

  "line {link.line}: {assembly.statement(link)}"
}

pub fn described(assembly: Assembly, resemblance: Resemblance) -> Text {
  left = group_name(assembly, assembly.groups[resemblance.left])
  right = group_name(assembly, assembly.groups[resemblance.right])
  "{left} may belong with {right}, by {cited(assembly, resemblance.link)}"
}
