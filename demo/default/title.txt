Join our community
