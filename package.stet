stet 55 sha384:26ddffcae810c9e652173bd82c143449b901fbec22662ef3d37be99e9c436ea6b13803723d2f2c6d0cbd96cded67af8a

// All that this program may access. The pipeline itself has all of the user's rights.
limits src/main.stet
  // Only what the command line names is read. But `args` would refuse a link that's under /tmp and
  // leads out of it, now that /tmp may be edited.
  may read anything
  may edit $TMPDIR, /tmp
  may run anything
  only src/shell may use exec.any_program
  only src/main, src/folder may use files.read
  only src/folder may use files except files.read
  only src/lab may use src/lab.Trials.run
  only src/confirm may use src/runner.Runner.run_trial
