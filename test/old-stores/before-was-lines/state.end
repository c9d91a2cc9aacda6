
2463417459 3269 16 2 1797
