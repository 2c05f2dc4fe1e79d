// What --replace replaces, and what it refuses to.
import file_details
import server/scenarios {
  check_all_or_nothing, check_concurrent, main_host, read_file, read_file_bytes, run_command,
  write_file,
}
import ../drafts { photograph }
import ./runs {
  expect_no_change, files_below, pooled_faint_summary, pooled_unmarked_summary, second_leaf_weights,
  summary_in_found, with_small_pages, with_tiny_page,
}

fn with_old_results(scene: fn()) {
  with_tiny_page(() => {
    for name in ["labels.tif", "notes/stale.txt"] { write_file("found/{name}", "old") }
    scene()
  })
}

fn would_remove(out: Str, file: Str) -> Text {
  "{out}: replacing it would remove {file}, which may be one of the lab's files"
}

// Whether a file or a link of this name is one that the lab may have supplied.
table Name      | word: Str          | is_labs: Bool {
  samples       | "samples.txt"      | true
  photograph    | "365nm.tif"        | true
  long_ending   | "scan.tiff"        | true
  capitals      | "IMG 01.TiF"       | true
  near_result   | "old labels.tif"   | true
  result_ending | "review.tiff"      | true
  result_case   | "Enhanced.tif"     | true
  enhanced      | "enhanced.tif"     | false
  review        | "review.tif"       | false
  labels        | "labels.tif"       | false
  summary       | "summary.txt"      | false
  hidden        | "._365nm.tif"      | false
  near_samples  | "more samples.txt" | false
  other_ending  | "365nm.tif.log"    | false
}

type Thing = file | folder | link_to_file | link_to_page | broken_link

type Shelf = top | below | deep | hidden | named_as_photograph

// Puts a thing in `found`, and returns its path from there.
fn put_in_found(thing: Thing, name: Name, shelf: Shelf) -> Text {
  folders = match shelf {
    :top => ""
    :below => "raw/"
    :deep => "a/b/c/d/"
    :hidden => ".kept/"
    :named_as_photograph => "box.tif/"
  }

  write_file("found/{folders}notes", "stale")
  below = "{folders}{name.word}"
  if thing is :file | :folder {
    write_file(if thing == :file { "found/{below}" } else { "found/{below}/notes" }, "kept")
    return below
  }

  main_host().run_function(() => {
    target: Path = match thing {
      :link_to_file => "/here/page/uv.tif"
      :link_to_page => "/here/page"
      else => "nowhere"
    }

    found: Path = "found"
    file_details.make_symlink(target, found.inside(below) else panic("it's a plain path"))
  })

  below
}

test "a page is run again into the same folder, which outlasts the runs that are refused"
    with scenarios {
  with_small_pages(() => {
    expect summary_in_found("faint --out found --replace") == """
        old ink   new ink  weight of
         -16.97      0.61  blue.tif
           5.53     -0.90  green.tif
          15.04     -1.54  red.tif
           1.16     15.76  separation from parchment, in standard deviations

               18    1.8%  bare parchment
                3    0.3%  old ink
              907   88.6%  uncertain
               96    9.4%  hidden by later ink
                0    0.0%  hidden by glare

      1 uncertain area

      """

    expect summary_in_found("faint --out found --pool 1 --replace") == pooled_faint_summary

    expect_no_change(
      "faint --out found --replace --learn-from nowhere",
      2,
      "nowhere: no such file or folder",
    )

    expect_no_change("faint --out found --pool 1", 3, "found: it already exists")

    write_file("faint/samples.txt", "parchment 0 0 33 1")
    expect_no_change(
      "faint --out found --replace",
      2,
      "faint: samples.txt: line 1: the rectangle isn't inside the 32 x 32 page",
    )
  })
}

test "a page that learns from another is run again into the same folder" with scenarios {
  arguments = "faint_unmarked --out found --learn-from faint_marked"
  with_small_pages(() => {
    expect summary_in_found(arguments) == """
        old ink   new ink  weight of
         -11.14      0.32  blue.tif
           0.79     -0.64  green.tif
          13.57     -1.51  red.tif
           1.64     18.60  separation from parchment, in standard deviations

              124   12.1%  bare parchment
               25    2.4%  old ink
              779   76.1%  uncertain
               96    9.4%  hidden by later ink
                0    0.0%  hidden by glare

      1 uncertain area

      """

    expect summary_in_found("{arguments} --pool 1 --replace") == pooled_unmarked_summary
  })
}

test "results that replace others are the same bytes as in a new folder, with nothing stale"
    with scenarios {
  options = each("", " --pool 2 --tile 4 --verify", " --learn-from faint --glare 2 --clip 200")
  with_small_pages(() => {
    expect run_command("enhance crowded --out found").exit_code == 0
    for name in ["notes.txt", "._blue.tif", ".hidden", "notes/labels.tif"] {
      write_file("found/{name}", "stale")
    }

    printed = summary_in_found("faint_too --replace --out {each("found", "found/")}{options}")
    expect run_command("enhance faint_too --out new{options}").stdout == printed
    expect files_below("found") == files_below("new")
  })
}

test "results inside the page's folder are replaced" with scenarios {
  with_small_pages(() => {
    expect run_command("enhance faint --out faint/found --replace").exit_code == 0
    printed = run_command("enhance faint --out faint/found --replace --pool 1").stdout
    expect printed.contains("pooled") and read_file("faint/found/summary.txt") == printed
  })
}

test "--replace takes no value, and only enhance has it" with scenarios {
  with_small_pages(() => {
    expect run_command("enhance --help").stdout.contains("  --replace  ")
    expect run_command("enhance faint --out found --replace=yes").exit_code == 2
    expect run_command("demo --out found --replace").exit_code == 2
    expect files_below("found").is_empty()
  })
}

test "a plain file isn't replaced" with scenarios {
  with_small_pages(() => {
    write_file("found", "a plain file\n")
    expect_no_change(
      "faint --out found --replace",
      3,
      "found: it's a file, and only a folder can be replaced",
    )
  })
}

test "a link isn't replaced, and nor is what it leads to" with scenarios {
  target: Path = each("faint", "sound", "sound/red.tif", "nowhere")
  out = each("found", "found/")
  with_small_pages(() => {
    main_host().run_function(() => file_details.make_symlink(target, "found"))
    expect_no_change(
      "faint --out {out} --replace",
      3,
      "{out}: it's a link, and only a folder can be replaced",
    )

    expect_no_change("faint --out {out}", 3, "{out}: it already exists")
  })
}

test "a folder that holds a page that the run reads isn't replaced" with scenarios {
  out = each("day/page", "day/page/", "./day/../day/page", "day", "/here/day")
  pages = each("day/page", "day/page --learn-from sound", "sound --learn-from day/page")
  with_small_pages(() => {
    for (name, bytes) in files_below("faint") { write_file("day/page/{name}", bytes) }
    expect_no_change(
      "{pages} --out {out} --replace",
      3,
      "{out}: replacing it would remove the lab's files for the page day/page",
    )
  })
}

test "a page that the run doesn't read isn't replaced, though stale results are" with scenarios {
  with_small_pages(() => {
    expect_no_change(
      "first_leaf --out second_leaf --replace",
      3,
      would_remove("second_leaf", "blue.tif"),
    )

    for name in ["notes.txt", "._blue.tif", "first try/labels.tif"] {
      write_file("found/{name}", "stale\n")
    }

    expect summary_in_found("second_leaf --out found --replace") == second_leaf_weights + """

              464   90.6%  bare parchment
               24    4.7%  old ink
                0    0.0%  uncertain
               24    4.7%  hidden by later ink
                0    0.0%  hidden by glare

      0 uncertain areas

      """
  })
}

test "a folder that has a photograph deep inside isn't replaced" with scenarios {
  with_small_pages(() => {
    write_file("shelf/labels.tif", "stale\n")
    write_file(
      "shelf/box/raw/IMG_01.TIFF",
      read_file_bytes("second_leaf/blue.tif") else panic("it was saved"),
    )

    expect_no_change(
      "first_leaf --out shelf --replace",
      3,
      would_remove("shelf", "box/raw/IMG_01.TIFF"),
    )
  })
}

test "a folder is replaced just if nothing in it may be the lab's" (
  things: [(Thing, Name, Shelf); 3],
) with scenarios {
  with_tiny_page(() => {
    var taken = Set<(Name, Shelf)>(), labs = List<Text>()
    for (thing, name, shelf) in things {
      if taken.has((name, shelf)) { continue }
      taken.add((name, shelf))
      below = put_in_found(thing, name, shelf)
      if name.is_labs and thing != :folder { labs.push(below) }
    }

    page_files = files_below("page")
    if labs.min() is some(first) {
      expect_no_change("page --out found --replace", 3, would_remove("found", first))
    } else {
      _ = summary_in_found("page --out found --replace")
    }

    expect files_below("page") == page_files
  })
}

test "bad samples are reported before a folder that can't be replaced" with scenarios {
  arguments = "marked_twice --out found --replace"
  reason = "the pixel at 6 5 is marked as two different kinds"
  with_small_pages(() => {
    write_file("found/.kept/Labels.tif", "kept\n")
    expect_no_change(arguments, 2, "marked_twice: samples.txt: {reason}")

    mended = "parchment 18 2 6 8\nold_ink 5 3 2 10\nnew_ink 12 3 3 8\n"
    write_file("marked_twice/samples.txt", mended)
    expect_no_change(arguments, 3, would_remove("found", ".kept/Labels.tif"))
  })
}

test "a folder that can't be replaced is left as it was" with scenarios {
  with_old_results(() => {
    reason = match each(0..4) {
      0 => {
        main_host().run_function(() => file_details.chown("found", 5, none))
        "it belongs to another user"
      }
      1 => {
        main_host().edit_disk(disk => disk.mount("found/notes"))
        "the two are on different disks"
      }
      2 => {
        main_host().run_function(() => file_details.chmod("found/notes", 0))
        "it can't be checked for the files of page: found/notes: access is denied"
      }
      else => {
        main_host().edit_disk(disk => { disk.free_bytes = 100 })
        "the disk is full"
      }
    }

    expect_no_change("page --out found --replace", 3, "found: {reason}")
  })
}

test "whatever fails, the old results stay or the new ones take their place whole" with scenarios {
  with_old_results(() => check_all_or_nothing("enhance page --out found --replace"))
}

test "two runs that replace the same folder don't mix their results" with scenarios {
  with_old_results(() => {
    write_file("other/uv.tif", photograph(5, [900, 700, 900, 100, 900]))
    write_file("other/red.tif", photograph(5, [900, 900, 900, 100, 900]))
    check_concurrent(
      "enhance page --out found --replace",
      "enhance other --out found --replace --learn-from page",
      busy: ["busy"],  // One may give way to the other.
    )
  })
}

test "a page that another run saves meanwhile isn't replaced" with scenarios {
  set_time_limit(120s)
  with_tiny_page(
    () => check_concurrent(
      "enhance page --out found --replace",
      "demo --out found --width 100 --height 100",
      busy: ["busy"],
    )
  )
}
