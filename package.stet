stet 55 sha384:26ddffcae810c9e652173bd82c143449b901fbec22662ef3d37be99e9c436ea6b13803723d2f2c6d0cbd96cded67af8a

// The program only touches the folder that Dad's memory is in.
limits src/main.stet
  may edit $--save, $HOME/.local/state/bedtime, $LOCALAPPDATA/bedtime, $XDG_STATE_HOME/bedtime
