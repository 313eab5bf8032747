#!/bin/sh
# Checks what a released header tells its reader. It runs in the package's folder.
set -eu

stet release preheater.stet --lib c -o tmp/released
header=tmp/released/preheater.h

# A header lists a `claim every method` as not proved, even when it is. So Hall has none.
grep -q '^// Claims proved' $header
if grep -A3 '^// Claims .*not proved' $header; then exit 1; fi

# In their place, each call that edits a hall has to claim what it leaves alone.
editors=$(sed -n 's/^static inline .* preheater_Hall_\([a-z_]*\)(preheater_Hall \*self.*;$/\1/p' $header | sort -u | tr '\n' ' ')
if [ "$editors" != 'set_accounts set_bookings set_level step ' ]; then
  echo "These edit a hall: $editors. Have a new one claim what it leaves alone, and add it here."
  exit 1
fi

# An argument that fails a test at the entry point aborts the daemon, so no export may have such a test.
# It has to take any value, and refuse the bad ones itself.
grep -q '^// Hall.step may stop: ' $header
if grep '^// .* may stop: .*tests ' $header; then exit 1; fi
