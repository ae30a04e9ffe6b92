
2647834744 19315 64 2 4884
