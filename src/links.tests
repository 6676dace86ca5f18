// Symbolic links within a store's folder.
import file_details
import io
import server/scenarios { main_host, run_command }
import ./commands { lines, ok }
import ./fixtures { make_two_versions, with_no_store, with_three_rules }

test "a store's files may be links to other places in its folder" with scenarios {
  with_no_store(() => {
    make_two_versions("fw", "block", "--baseline-every 2")
    main_host().run_function(() => {
      io.make_folders("fw/kept")
      folder = io.Folder.open_to_edit("fw")
      for name in ["head", "log", "baseline-2"] {
        io.rename("fw/{name}", "fw/kept/{name}")
        file_details.make_symlink_below(folder, name, "kept/{name}")
      }
    })

    expect ok("delete r1; publish; verify")
      == lines(["published v3", "verified the log up to v3, and 1 baseline"])
    expect run_command("fw/kept verify").stdout == ok("verify")
  })
}

test "a link to nothing that's named like a baseline gets no warning" with scenarios {
  with_three_rules(() => {
    main_host().run_function(() => {
      file_details.make_symlink_below(io.Folder.open_to_edit("fw"), "baseline-9", "nowhere")
    })

    expect ok("delete r1; publish") == "published v2\n"
  })
}
