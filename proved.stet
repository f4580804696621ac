// Proves that nothing in the driver can panic, whatever the Connector answers.

// This covers every module that the import leads to, and the code that they call in std. It's here
// and not in handshake.stet, where it would also cover providers, such as the simulator.
must not panic

import ./handshake
