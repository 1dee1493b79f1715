# placeholders

Converts message templates among sequential, numbered and named placeholder styles, and keeps every argument attached to the right slot across all translations.
