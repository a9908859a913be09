# A helper for the scripts here.

# Prints the options at the foot of this sheet as the page shows them, with a run of spaces as one.
foot_of() {
  sed -n 's/.*made with \(.*\)<.text>$/\1/p' "$1" | sed "s/&#39;/'/g" | tr -s ' '
}
