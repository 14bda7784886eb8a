#!/bin/sh
# Pixels are read on only a few dates, so a style that broke these rules could be missed.

refuse() {
  grep -rnE --include='*.css' --include='*.stet' "$1" site/style.css site/src

  # grep exits with 1 only if it read every file and found nothing.
  if [ $? -ne 1 ]; then
    echo "$2" >&2
    exit 1
  fi
}

refuse 'fill-rule|clip-rule' "A shadow must be filled by the nonzero rule, as the race fills it."
refuse '(transition|animation)[a-z-]* *[:=]|<animate' "A picture mustn't depend on the one before it, or on the time."
