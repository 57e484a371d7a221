.invitation { max-width: 40rem; margin: 8vh auto 0; padding-block: 3rem; align-items: center; justify-items: center; text-align: center }
