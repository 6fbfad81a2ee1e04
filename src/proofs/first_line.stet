// Dropping a byte order mark from the start of a log is the same as dropping it from the first
// line.
part of log

proof fn first_line_has_the_mark(bytes: [u8]) {
  spec all = bytes.line_list()
  claim if bytes.starts_with(codes.byte_order_mark) {
    all.size > 0
      and all[0].starts_with(codes.byte_order_mark)
      and (bytes.size == 3 or bytes[3..].line_list() == [all[0][3..]] + all[1..])
  }
}
