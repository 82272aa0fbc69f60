// Why reading a line at a time gives one find for each row.
part of finds_list

// What `read_rows` holds after these lines, if it has met no mistake.
spec fn has_read(lines: [Str], header: Header, finds: [Find], line_of: Map<Fragment, Int>) -> Bool {
  are_sound(lines, header)
    and finds == finds_on(lines, header)
    and finds.size == lines.count(line => not is_blank_line(line))
    and every fragment: Fragment {
      line_of.has(fragment) == any find in finds { find.fragment == fragment }
    }
}
