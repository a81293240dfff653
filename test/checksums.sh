#!/bin/sh
# Checks the receipt, the tune and the packet of three sentences and a poem, byte for byte. It fails
# at any change to the wording, the sound or the picture. If you meant that, update its checksums.
set -eu

check() {
  "$PROGRAM" "$2" > receipt
  [ "$(cat receipt note/tune.wav note/packet.svg | cksum)" = "$1" ] || { echo "changed: $2"; exit 1; }
}

check '3145658572 1757973' 'we were here / we were free'
check '2324173289 1440360' 'a calm wind / drifts on'
check '466344611 2254899' 'antidisestablishmentarianism, é & <more>'
check '967729358 3473209' '¿we were here! / we were free.

not i, 42
by the door'
