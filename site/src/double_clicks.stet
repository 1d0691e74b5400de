// The second click of a double click, when the first one has changed what's under the pointer.
