// These tests run the real main on a simulated machine. end_to_end/ has their helpers, and a file
// of such tests for each larger subject.
import server/scenarios {
  CommandResult, check_all_or_nothing, check_concurrent, read_file, read_file_bytes, run_command,
  write_file,
}
import ./end_to_end/runs {
  expect_no_change, pixels, refusal, summary_in_found, with_page, with_small_pages, with_tiny_page,
}

pub fn with_tool(scene: fn()) { scenarios.run(main, autostart: false, scene) }

fn is_listed(csv: Str, x: Int, y: Int) -> Bool {
  csv.lines()[1..].any(line => {
    [left, top, width, height, _, _] = line.split(',').filter_map(cell => cell.to_int()) else {
      panic("a malformed row")
    }

    left <= x < left + width and top <= y < top + height
  })
}

test "demo makes a page once, and never replaces it" with scenarios {
  with_tool(() => {
    expect run_command("demo --out page --width 100 --height 120") == CommandResult {}
    expect read_file_bytes("page/365nm.tif")?.size == 256 + 100 * 120 * 2
    expect read_file("page/samples.txt")?.lines().size == 1 + 3 * 60
    expect run_command("demo --out page")
      == CommandResult { exit_code: 3, stderr: "undertext: page: it already exists\n" }
  })
}

test "each pixel has one label, and the hidden ones are never painted in" with scenarios {
  with_page(() => {
    expect run_command("enhance page --out found --verify").exit_code == 0
    given = pixels("found/labels.tif")
    expect Set.of(given) == Set.of([u8(0), 1, 2, 3, 4])
    for at, shown in pixels(each("found/enhanced.tif", "found/review.tif")) {
      expect (shown == 254) == (given[at] == 3) and (shown == 255) == (given[at] == 4)
    }
  })
}

test "the faded corner and the stain are listed as uncertain, and the clear one isn't"
    with scenarios {
  with_page(() => {
    expect run_command("enhance page --out found --tile 10").exit_code == 0
    listed = read_file("found/uncertain.csv") else panic("there's no list")
    expect listed.starts_with("x,y,width,height,uncertain_pixels,visible_pixels\n")
    expect is_listed(listed, 15, 75) and is_listed(listed, 80, 75) and not is_listed(listed, 5, 5)
  })
}

test "prints the summary that it saves" with scenarios {
  with_page(() => {
    printed = run_command("enhance page --out found").stdout
    expect read_file("found/summary.txt") == printed
    expect printed.contains(" 365nm.tif\n") and printed.contains("%  hidden by glare\n")
  })
}

test "two photographs of one row are enough" with scenarios {
  with_tiny_page(() => {
    expect run_command("enhance page --out found --verify").exit_code == 0
    expect pixels("found/labels.tif", 11) == [0, 0, 0, 0, 0, 1, 1, 1, 3, 3, 3]
  })
}

// Its samples.txt has comments, CR LF line ends and some pixels that are marked twice.
test "a page is read though its photographs differ in byte order and in their names' endings"
    with scenarios {
  with_small_pages(() => {
    write_file("mixed_files/._blue.tif", "not a photograph\n")
    expect summary_in_found("mixed_files --out found") == """
        old ink   new ink  weight of
          -5.54      0.40  blue.tif
           1.51     -0.59  green.TIFF
           4.53     -1.25  red.tiff
           8.41     47.96  separation from parchment, in standard deviations

              366   81.3%  bare parchment
               48   10.7%  old ink
                0    0.0%  uncertain
               36    8.0%  hidden by later ink
                0    0.0%  hidden by glare

      0 uncertain areas

      """
  })
}

test "one page's samples serve for another under the same lights" with scenarios {
  with_page(() => {
    expect run_command("enhance page --out own").exit_code == 0
    expect run_command("demo --out other --width 150 --height 120").exit_code == 0
    write_file("page/samples.txt", "no longer read")
    expect run_command("enhance page --out found --learn-from other").exit_code == 0
    own = pixels("own/labels.tif")
    for at, label in pixels("found/labels.tif") {
      expect label == own[at] or label == 2 or own[at] == 2
    }

    expect pixels("found/labels.tif").count(label => label == 2) < 1500

    write_file("other/extra.tif", read_file_bytes("other/365nm.tif") else panic("it was made"))
    expect run_command("enhance page --out again --learn-from other")
      == refusal(2, "other: its photographs don't have the same names as the page's")
  })
}

test "says what's wrong with its input, and writes nothing" with scenarios {
  with_page(() => {
    expect run_command("enhance page --out page") == refusal(3, "page: it already exists")
    expect run_command("enhance nowhere --out found")
      == refusal(2, "nowhere: no such file or folder")
    expect run_command("enhance page --out found --glare 1").exit_code == 2

    write_file("page/samples.txt", "parchment 0 0 101 1")
    expect run_command("enhance page --out found")
      == refusal(2, "page: samples.txt: line 1: the rectangle isn't inside the 100 x 100 page")

    // These 16 pixels are in the middle of the glare.
    write_file("page/samples.txt", "parchment 70 20 4 4")
    expect run_command("enhance page --out found").stderr.contains("free of glare; there are 0")

    write_file("page/530nm.tif", "II*")
    expect run_command("enhance page --out found")
      == refusal(2, "page: 530nm.tif: it isn't a TIFF file")

    expect read_file_bytes("found/labels.tif") is none
  })
}

test "a photograph that contradicts itself is refused as damaged" with scenarios {
  folder = each("wrong_depth", "overlapping")
  with_small_pages(() => {
    expect_no_change("{folder} --out found", 2, "{folder}: green.tif: its TIFF tags are damaged")
  })
}

test "whatever fails, the results appear whole or not at all" with scenarios {
  with_tiny_page(() => check_all_or_nothing("enhance page --out found"))
}

test "two runs that name the same folder don't mix their results" with scenarios {
  with_tiny_page(() => {
    check_concurrent("enhance page --out found", "enhance page --out found --tile 2", busy: [])
  })
}
