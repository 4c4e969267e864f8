// A map of stories, editions and reading orders, for a bookshop's program to ask about its
// regulars.
