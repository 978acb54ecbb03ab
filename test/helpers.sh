# What the scripts share. Each keeps the game's latest output in the file `out`.

expect_text() {
  grep -qF -- "$1" out || { echo "expected '$1', but got: $(tail -n 20 out)"; exit 1; }
}
