# The corner and the digit of each number in a picture.
numbers() { grep -B1 '^<circle' "$1" | grep -oE 'translate\([0-9,]*\)|>[0-4]<'; }

# A checksum of a key's numbers and lines, which leaves out its colors and its frame.
checksum() { { numbers "$1"; grep 'class="lead"' "$1" | grep -oE ' d="[^"]*"'; } | cksum; }
