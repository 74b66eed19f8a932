article { --gap: .5rem }
small { white-space: normal }
