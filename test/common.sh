# A register and helpers for the shell scripts that source this file. They run in an empty folder.

# OLD-2's date crashes the register just after its next entry is written.
cat > original <<'END'
COLLECTION MS-12 Papers of Mayor Ada Brandt
ISSUED MS-12 1-40 1998-03-02 first deposit
WITHDRAWN MS-12 39-40 2004-11-30 returned to the family
COLLECTION SOC-3 Records of the Harbour Rowing Society
ISSUED SOC-3 1-4 1987-06-15
WITHDRAWN SOC-3 7 1990-01-22 mould
COLLECTION NEW-1 Parish Magazines
COLLECTION OLD-2 Guild Minutes
ISSUED OLD-2 1-6 c.1962
END

# Replaces the register with the original's lines, and then those on standard input.
save_register() { cat original - > archive/register.txt; }

# Does the same, and removes the labels and the command's own records.
start_afresh() { rm -rf archive labels; mkdir archive; save_register; }

count_labels() { if [ -e labels ]; then grep -c '' labels || true; else echo 0; fi; }

# expect_run QUEUE EXIT_CODE [OPTION...] < REPORT
# Runs a queue, which is given as a format for printf. Its standard error is left in the file err.
expect_run() {
  printf "$1" > queue
  expected_code=$2
  shift 2
  labels_before=$(count_labels)
  code=0
  "$PROGRAM" queue --register archive --labels labels "$@" > out 2> err < /dev/null || code=$?
  diff - out
  test "$code" = "$expected_code"
}

# Checks how many labels the last expect_run added.
expect_labels() { test -e labels; test "$(($(count_labels) - labels_before))" = "$1"; }
