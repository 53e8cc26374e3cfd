with postpass

test "the fake schedule is timed by the fake clock" {
  made = fake_schedule([("heron", 90m, 100m), ("heron", 0m, 10m)], until: 3h)
  expect made.passes.map(pass => (pass.id, pass.opens - Clock.now())) == [(2, 0m), (1, 90m)]
  expect made.until == fake_time(3h)

  _ = Timer.sleep(90m)
  expect fake_elapsed() == 90m and Clock.now() == made.passes[1].opens
}

test "a fake file has the chunks that are drawn" {
  file = fake_file("photo", "##..#....##")
  expect "{file.chunk_count} {file.received} {file.missing}"
    == "11 [0..2, 4..5, 9..11] [2..4, 5..9]"
}
