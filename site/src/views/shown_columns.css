.event-chooser { padding-top: 0; }
