#!/bin/sh
# A toy target, to show the interface: target.sh FAULT DURATION_US SEED
# The fault begins at time 100. Its controller can clear a stuck data line within 1,000 us.
fault=$1
duration=$2
byte=$(printf '%02x' "$(($(echo "$3" | cksum | cut -d ' ' -f 1) % 255))")

case $fault in
  stretch)
    echo "100 SCL 0"
    [ "$duration" = forever ] && exec sleep 3600
    echo "$((100 + duration)) SCL 1"
    ;;
  stuck_low)
    echo "100 SDA 0"
    if [ "$duration" = forever ] || [ "$duration" -gt 1000 ]; then exit 70; fi
    echo "$((100 + duration)) SDA 1"
    ;;
  stuck_high)
    echo "100 BYTE $byte ff"
    exit 0
    ;;
esac
echo "$((200 + duration)) BYTE $byte $byte"
