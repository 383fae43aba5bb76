stet 55 sha384:26ddffcae810c9e652173bd82c143449b901fbec22662ef3d37be99e9c436ea6b13803723d2f2c6d0cbd96cded67af8a

// All that this program may access. If its code needs more, stet check says what to add.
limits src/main.stet
  may connect to $--historian with HISTORIAN_TOKEN
  may edit $--out, $--keep, $XDG_STATE_HOME/fouling, $LOCALAPPDATA/fouling, $HOME/.local/state/fouling
  only src/results, src/ledger, src/kept_file, src/plot may use files
