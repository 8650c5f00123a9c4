part of replies

proof fn one_more_line(text: [u8], line: [u8]) {
  require is_whole_lines(text), not line.has('\n')
  claim depth_lines(text + line + ['\n'])
    == if "DEPTH".bytes.is_prefix_of(line) { depth_lines(text) + [line] } else { depth_lines(text) }

  parts_join(line, '\n', [])
  if text.size > 0 {
    start = text[..text.size - 1]
    prove text == start + ['\n'] + []
    parts_join(start, '\n', [])
    parts_join(start, '\n', line + ['\n'])
  }
}
