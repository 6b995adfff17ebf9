# The corner and the digit of each number in a picture.
numbers() { grep -B1 '^<circle' "$1" | grep -oE 'translate\([0-9,]*\)|>[0-4]<'; }

# A checksum of a key's numbers and lines, which leaves out its colors and its frame.
checksum() { { numbers "$1"; grep 'class="lead"' "$1" | grep -oE ' d="[^"]*"'; } | cksum; }

# The flat colors of a key's glass, sorted, with commas between them.
tints_in() { grep -oE '<path fill="#[^"]*" d="M[0-9,L]*z' "$1" | cut -d '"' -f 2 | sort -u | paste -sd ,; }

# The lines in these layers of a picture, sorted, each as in "30,0L0,30".
lines_in() {
  tr '\n' ' ' < "$1" | grep -oE "class=\"($2)\"[^>]*" | grep -oE '[0-9]+,[0-9]+L[0-9]+,[0-9]+' | sort
}

# The lines that the steps on standard input draw, in the same form.
lines_of_steps() {
  grep -oE 'draw .*' | grep -oE '[A-Z]+[0-9]+-[A-Z]+[0-9]+' | awk -F- '
    function point(name,   x, at) {
      for (at = 1; substr(name, at, 1) ~ /[A-Z]/; at++)
        x = 26 * x + index("ABCDEFGHIJKLMNOPQRSTUVWXYZ", substr(name, at, 1))
      return 30 * (x - 1) "," 30 * (substr(name, at) - 1)
    }
    { print point($1) "L" point($2) }' | sort
}
