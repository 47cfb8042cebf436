/* A name keeps all of its spaces, and is broken only if it's too wide for a line. */
bdi { white-space: pre-wrap; overflow-wrap: anywhere }
