# activity

Condenses who-did-what records into a few sentences, without implying anything that didn't happen.
