/* On a phone, a spill's button would otherwise cut off the time. */
small { white-space: normal }
