// Reading faint writing with --pool.
import server/scenarios { read_file_bytes, run_command, write_file }
import ../drafts { photograph }
import ./runs {
  pixels, pooled_faint_summary, pooled_unmarked_summary, refusal, summary_of, with_page,
  with_small_pages, with_tiny_page,
}

test "pooling reads a faint page" with scenarios {
  expect summary_of("faint --pool 1") == pooled_faint_summary
}

test "a wider neighborhood reads a faint page, with every score verified" with scenarios {
  expect summary_of("faint_too --pool 2 --tile 4 --verify") == """
      old ink   new ink  weight of
       -14.10      0.39  blue.tif
         2.10     -0.71  green.tif
        15.67     -1.50  red.tif
         6.10     18.02  separation from parchment, in standard deviations
    pooled over 5 x 5 pixels; without that, old ink's separation is 1.48

            626   61.1%  bare parchment
            201   19.6%  old ink
            101    9.9%  uncertain
             96    9.4%  hidden by later ink
              0    0.0%  hidden by glare

    5 uncertain areas

    """
}

test "pooling leaves out later ink, glare and a stain" with scenarios {
  expect summary_of("crowded --pool 1 --tile 8") == """
      old ink   new ink  weight of
        -8.90      0.51  blue.tif
         2.95     -0.81  green.tif
         7.77     -1.50  red.tif
         8.12     21.07  separation from parchment, in standard deviations
    pooled over 3 x 3 pixels; without that, old ink's separation is 2.81

            577   56.3%  bare parchment
            198   19.3%  old ink
            101    9.9%  uncertain
            128   12.5%  hidden by later ink
             20    2.0%  hidden by glare

    1 uncertain area
    blue.tif clips at 127
    green.tif clips at 127
    red.tif clips at 127

    """
}

test "pooling doesn't wipe out a hairline" with scenarios {
  expect summary_of("hairline --pool 2") == """
      old ink   new ink  weight of
        -4.61      0.42  blue.tif
         1.54     -0.75  green.tif
         4.07     -1.48  red.tif
        12.12     41.40  separation from parchment, in standard deviations
    pooled over 5 x 5 pixels; without that, old ink's separation is 11.91

            616   60.2%  bare parchment
            222   21.7%  old ink
             90    8.8%  uncertain
             96    9.4%  hidden by later ink
              0    0.0%  hidden by glare

    0 uncertain areas

    """
}

test "pooling hides the same pixels on every picture, and never reverses a sure reading"
    with scenarios {
  with_page(() => {
    expect run_command("enhance page --out alone").exit_code == 0
    expect run_command("enhance page --out found --verify --pool {each(1, 2, 8)}").exit_code == 0
    (before, after) = (pixels("alone/labels.tif"), pixels("found/labels.tif"))
    expect after != before
    for at, label in after { expect label == before[at] or (max(label, before[at]) == 2) }

    for picture in ["enhanced", "review"] {
      for at, shown in pixels("found/{picture}.tif") {
        expect (shown == 254) == (before[at] == 3) and (shown == 255) == (before[at] == 4)
      }
    }
  })
}

test "with --pool and --learn-from, both learnings use the other page alone" with scenarios {
  expect summary_of("faint_unmarked --pool 1 --learn-from faint_marked") == pooled_unmarked_summary
}

test "a second learning that's refused mentions --pool, and names the page that was marked"
    with scenarios {
  reason = "with --pool 1, mark at least 4 pixels of old_ink that can be pooled; there are 0"
  with_small_pages(() => {
    pages = each("marked_in_gap", "faint --learn-from marked_in_gap")
    expect run_command("enhance {pages} --out found --pool 1")
      == refusal(2, "marked_in_gap: samples.txt: {reason}")
    expect read_file_bytes("found/labels.tif") is none
  })
}

test "samples that can't be pooled still serve without --pool" with scenarios {
  expect summary_of("marked_in_gap") == """
      old ink   new ink  weight of
        -3.85      0.40  blue.tif
         0.62     -0.77  green.tif
         4.19     -1.42  red.tif
        11.83     40.84  separation from parchment, in standard deviations

            615   60.1%  bare parchment
            228   22.3%  old ink
             33    3.2%  uncertain
            128   12.5%  hidden by later ink
             20    2.0%  hidden by glare

    0 uncertain areas
    blue.tif clips at 127
    green.tif clips at 127
    red.tif clips at 127

    """
}

test "a page of one row has no pixel to pool" with scenarios {
  reason = "with --pool 8, mark at least 3 pixels of parchment that can be pooled; there are 0"
  with_tiny_page(() => {
    expect run_command("enhance page --out found --pool 8")
      == refusal(2, "page: samples.txt: {reason}")
  })
}

test "a page that's narrower than a neighborhood is read as it is without --pool" with scenarios {
  with_small_pages(() => {
    for name in ["blue", "green", "red"] {
      write_file("thin/{name}.tif", photograph(7, [900, 910, 900, 700, 100, 890, 900]))
    }

    expect run_command("enhance thin --out alone --learn-from faint").exit_code == 0
    expect run_command("enhance thin --out found --learn-from faint --pool 4").exit_code == 0
    for name in ["labels", "enhanced", "review"] {
      expect read_file_bytes("found/{name}.tif") == read_file_bytes("alone/{name}.tif")
    }
  })
}

test "--pool takes a whole number from 1 to 8" with scenarios {
  with_small_pages(() => {
    ran = run_command("enhance faint --out found --pool {each("9", "0", "-1", "1.5", "two", "")}")
    expect ran.exit_code == 2 and ran.stdout == "" and ran.stderr.contains("--pool")
  })
}
