import system { FakeLog, FakeStdout }

test "the lesson shows a slide, a swap around a lock, a growth, both faults and the windows" {
  var stdout = FakeStdout.new()
  code = with Console = edit stdout, Log = FakeLog.new() { main() }
  expect code == 0

  tour_text = """
    memory                            moved  stranded
    aaaaaaabbbbcccddddeeeeeffffff...      0      0     six segments are touched
    aaaaaaa....ccc....eeeeeffffff...      0      7     b and d are deleted
    aaaaaaacccggggggg.eeeeeffffff...      3      1     g needs 7: slide (slide 3, swap 3)
    aaaaaaaCCCggggggg.eeeeeffffff...      3      1     c is locked for a transfer
    aaaaaaaCCCggggggghhhh..ffffff...      8      2     h needs 4: swap_out (slide 11, swap 5)
    aaaaaaaaa.ggggggghhhh..ffffff...     11      3     c is unlocked, and a grows to 9: swap_out (slide 14, swap 3)
    aaaaaaaaa.gggggggeeeee.ffffff...     20      2     e still holds 'e': swap_out (slide 6, swap 4)
    aaaaaaaaagggggggeeeeeffffff.....     38      0     the memory is compacted

    Offset 7 of g: the offset is outside the segment
    d was segment 3.0, and g is 3.1. Offset 0 of d: the segment has been deleted, or never existed
    """
  expect stdout.out.starts_with(tour_text)

  windows_text = """
            window      arrivals  of busy ones  forced swaps   bytes moved
                 0        11,588        10,597             0    11,696,378
                 5         1,299           188             0     3,745,998
                20         1,061            10             0     3,504,638
                50         1,032             6             0     3,629,781
               200           900             6            43     4,292,637
             1,000           837             6           620     6,628,668
    """
  expect stdout.out.ends_with("{windows_text}\n")
}
