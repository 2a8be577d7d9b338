stet 55 sha384:26ddffcae810c9e652173bd82c143449b901fbec22662ef3d37be99e9c436ea6b13803723d2f2c6d0cbd96cded67af8a

// All that this program may access. If its code needs more, stet check says what to add.
limits src/main.stet
  may read args, /proc
  may edit /tmp/tunnel-keeper-*
  may connect to 127.0.0.1, /tmp
  may listen on 127.0.0.1:anything, /tmp
  may run anything
  only src/helpers may use programs, exec.any_program, exec.any_input
  only src/listeners may use Sockets.set_option
